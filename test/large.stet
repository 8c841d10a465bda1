// Checks and times large schemas of awkward shapes. Each would take minutes, or overflow the stack,
// if a step were quadratic or recursive, and one that's far too slow fails. An argument sets the
// number of types.
import random
import typeprint { Field, Filled, Refusal, Schema, Type, Unresolved }
import ../tests/fare_texts { agency_text }

data WrongAnswer { about: Text }

fn check(is_right: Bool, about: Str) {
  if not is_right { fail WrongAnswer { about } }
}

data TooSlow { about: Text }

fn type_count() -> Int { Env.args().first()?.to_int() else 100_000 }

// The slowest step takes about 14 µs for each type, so this leaves room for a slow machine.
fn usual_limit() -> Duration { 1s + 300us * type_count() }

// This is for the steps whose work shouldn't grow with the number of types.
const fixed_limit: Duration = 10s

// A small text is sent this many times, so that a cost for each type beside it would show.
const many = 20_000

// Does some work a number of times, and prints how long that took. It gives up as soon as it's over
// its own limit or the usual one, since the rest might take an hour. A step within another is
// printed first, and its label is indented.
fn timed<E>(label: Str, times: Int = 1, limit: Duration? = none, work: fn() fails E)
    fails E | TooSlow {
  allowed = min(limit else usual_limit(), usual_limit())
  start = Clock.monotonic()
  for done in 1..=times {
    work()
    if Clock.monotonic() - start >= allowed {
      fail TooSlow { about: "{label}, after {done} of {times}" }
    }
  }

  Console.print("{label.pad_end(56)}{Clock.monotonic() - start}")
}

fn fare(number: Int, next: Int, other: Int) -> Type {
  :record([
    ("amount", :unsigned(32)),
    ("currency", :chars(3)),
    ("note {number % 1000}", :text),
    ("rules", :list(:named("Fare {next}"))),
    ("combines with", :optional(:named("Fare {other}"))),
  ])
}

// The records are all on one cycle, and each also refers to another at random.
fn tangle(size: Int, seed: u64) -> Schema {
  var rng = random.new(seed), schema = Schema.new()
  for at in 0..size {
    schema.define("Fare {at}", fare(at, (at + 1) % size, rng.below(size)))
  }

  schema
}

fn one_tangle(size: Int) {
  var schema = Schema.new()
  timed("define records of five fields", () => { schema = tangle(size, seed: 1) })
  timed(
    "fingerprint them, all on one cycle",
    () => check(schema.fingerprints().size == size, "a tangle"),
  )
  timed("as many edits to a type outside it, each fingerprinted", () => {
    for at in 0..size {
      schema.define("Ticket", fare(at, at, 0))
      _ = schema.fingerprint("Ticket")
    }
  })

  check(schema.hashed_count() == 2 * size, "what an edit rehashes")
}

fn no_cycle(size: Int) {
  var rng = random.new(2), schema = Schema.new()
  schema.define("Fare 0", :text)
  for at in 1..size { schema.define("Fare {at}", fare(at, at - 1, rng.below(at))) }
  timed("fingerprint such records in one deep chain", () => {
    _ = schema.fingerprint("Fare {size - 1}")
  })

  check(schema.hashed_count() == size, "a chain")
}

fn small_cycles(size: Int) {
  var schema = Schema.new()
  for at in 0..size { schema.define("Fare {at}", fare(at, at, at - at % 2)) }
  timed("fingerprint such records, each a cycle of its own", () => {
    check(Set.of(schema.fingerprints().values()).size == min(size, 1000), "small cycles")
  })
}

// Every type of a ring looks alike but the last, so it takes a walk round it to tell them apart.
fn define_ring(edit schema: Schema, name: Str, size: Int, period: Int) {
  for at in 0..size {
    next: Type = :named("{name} {(at + 1) % size}")
    schema.define("{name} {at}", if (at + 1) % period == 0 { :optional(next) } else { :list(next) })
  }
}

fn rings(size: Int) {
  var schema = Schema.new()
  half = size / 2
  define_ring(edit schema, "Once", half, half)
  define_ring(edit schema, "Twice", 2 * half, half)
  timed("fingerprint a ring, and the same ring unrolled", () => {
    check(schema.fingerprint("Once 0") == schema.fingerprint("Twice 0"), "an unrolled ring")
  })

  timed("find a difference halfway round", () => {
    check(schema.difference("Once 0", schema, "Once 1")?.path.size == half - 2, "a long path")
  })

  define_ring(edit schema, "Even", size, Int.max_value())
  define_ring(edit schema, "Odd", size + 1, Int.max_value())
  timed("compare two rings whose sizes share no factor", () => {
    check(schema.difference("Even 0", schema, "Odd 0") is none, "equal rings")
  })
}

// Which of two outlines comes first is up to their hashes, so this is `rings` the other way round.
fn opposite_ring(size: Int) {
  var schema = Schema.new()
  for at in 1..size {
    schema.define("Step {at}", :optional(:named("Step {(at + 1) % size}")))
  }

  schema.define("Step 0", :list(:named("Step 1")))
  timed("fingerprint a ring of optionals with one list", () => {
    check(Set.of(schema.fingerprints().values()).size == size, "the opposite ring")
  })
}

// Each comparison would go all the way round, if types that were hashed alike weren't skipped.
fn partners(size: Int) {
  var ours = Schema.new(), theirs = Schema.new()
  define_ring(edit ours, "Ours", size, size)
  define_ring(edit theirs, "Theirs", size, size)
  check(ours.fingerprint("Ours 0") == theirs.fingerprint("Theirs 0"), "partners' rings")
  timed("compare each type of a hashed ring with a partner's", () => {
    for at in 0..size {
      check(ours.difference("Ours {at}", theirs, "Theirs {at}") is none, "partners' types")
    }
  })
}

fn aliases(size: Int) {
  var schema = Schema.new()
  for at in 0..size { schema.define("Alias {at}", :named("Alias {at + 1}")) }
  schema.define(
    "Alias {size}",
    :record(List<Field>.filled_by(size, at => ("{at}", :named("Alias {at}")))),
  )
  schema.define("Plain", :record(List<Field>.filled_by(size, at => ("{at}", :named("Plain")))))
  timed("compare and fingerprint a wide record of long aliases", () => {
    check(schema.difference("Alias 0", schema, "Plain") is none, "aliases")
    check(schema.fingerprint("Alias 0") == schema.fingerprint("Plain"), "aliases")
  })
}

fn nested_lists(depth: Int, innermost: Str) -> Type {
  var nested: Type = :named(innermost)
  for _ in 0..depth { nested = :list(take nested) }
  nested
}

fn nesting(size: Int) {
  var schema = Schema.new()
  nested = nested_lists(size, "Nested")
  schema.define("Plain", :list(:named("Plain")))
  timed("define, compare and fingerprint lists nested that deep", () => {
    schema.define("Nested", nested)
    check(schema.difference("Nested", schema, "Plain") is none, "nesting")
    check(schema.fingerprint("Nested") == schema.fingerprint("Plain"), "nesting")
  })
}

// Each loop links into a large cycle, at a member that many others like it link to as well.
fn loops_on_a_hub(size: Int) {
  var schema = Schema.new()
  half = size / 2
  for at in 0..half {
    next: Type = :named("Spoke {(at + 1) % half}")
    schema.define("Spoke {at}", :record([("hub", :named("Hub")), ("next", next)]))
    schema.define("Loop {at}", :record([("hub", :named("Hub")), ("next", :named("Loop {at}"))]))
  }

  schema.define("Spoke 0", :list(:named("Spoke 1")))
  schema.define("Hub", :optional(:named("Spoke 0")))
  timed("fingerprint small loops that look like a large cycle", () => {
    all = schema.fingerprints()
    check(all["Loop 0"] == all["Loop 1"] and all["Loop 0"] != all["Spoke 1"], "loops on a hub")
  })
}

// This is FORMAT.md's last example, whose positions don't fit in 16 bits.
fn numbered_ring() -> Schema {
  var schema = Schema.new()
  size = 70_000
  for at in 0..size {
    schema.define("T{at}", :array(u32(at), :named("T{(at + 1) % size}")))
  }

  schema
}

fn published_ring() {
  var schema = numbered_ring()
  check("{schema.fingerprint("T38634")}" == "f82d98acc7f74ae1", "the published ring")
}

// Says why a type has no fingerprint.
fn problem_of(edit schema: Schema, name: Str) -> Unresolved? {
  _ = schema.fingerprint(name) catch problem { return problem }
  none
}

// `fingerprints()` fails as a whole, so a caller who wants the rest has to ask for each in turn.
fn broken_names(size: Int) {
  var schema = Schema.new()
  for at in 0..size { schema.define("Fare {at}", fare(at, at + 1, max(at - 1, 0))) }
  last = "Fare {size}"
  timed("ask for each type on a cycle with an undefined name", () => {
    for at in 0..size {
      check(problem_of(edit schema, "Fare {at}") == :undefined(last), "an undefined name")
    }
  })

  schema.define(last, :named(last))
  timed("the same with an alias loop, between other edits", () => {
    for at in 0..size {
      schema.define("Ticket", fare(at, at, 0))
      check(problem_of(edit schema, "Ticket") == :alias_loop(last), "an alias loop")
    }
  })

  schema.define(last, :text)
  check(schema.fingerprints().size == size + 2, "a mended cycle")
  check(schema.hashed_count() == size + 2, "what a broken name rehashes")
}

// A loader may ask for each type as it arrives, while the next is still missing. This is only quick
// because the missing name's field sorts first. The other way round it's quadratic (README.md).
fn arrivals(size: Int) {
  var schema = Schema.new()
  timed("ask for each type before the next is defined", () => {
    for at in 0..size {
      schema.define("Fare {at}", fare(at, max(at - 1, 0), at + 1))
      check(problem_of(edit schema, "Fare {at}") == :undefined("Fare {at + 1}"), "an arrival")
    }
  })
}

fn listed_tangle(size: Int) {
  var rng = random.new(3), schema = Schema.new()
  for at in 0..size {
    schema.define("Fare {at}", fare(at, at + 1, rng.below(size)))
  }

  missing: List<Unresolved> = [:undefined("Fare {size}")]
  timed("list the broken names of a type on a tangled cycle", () => {
    check(schema.broken_names("Fare 0") == missing, "a tangled type's list")
  })

  timed("list those of the whole schema", () => {
    check(schema.all_broken_names() == missing, "a tangled schema's list")
  })

  schema.define("Leg", :list(:named("Airport")))
  timed("as many lists for a small type beside it", () => {
    for _ in 0..size {
      check(schema.broken_names("Leg") == [:undefined("Airport")], "a small type")
    }
  })

  for at in 0..size { check(schema.remove("Fare {at}"), "a removal") }
  timed("as many for the whole schema, once the cycle is gone", () => {
    for _ in 0..size {
      check(schema.all_broken_names() == [:undefined("Airport")], "what's left")
    }
  })
}

// The first half of the aliases lead to the second half, which are a loop.
fn listed_aliases(size: Int) {
  var schema = Schema.new()
  half = size / 2
  for at in 0..size - 1 { schema.define("Alias {at}", :named("Alias {at + 1}")) }
  schema.define("Wide", :record(List<Field>.filled_by(size, at => ("{at}", :named("Alias {at}")))))
  last = "Alias {size - 1}"
  timed("list the end of a long chain of aliases", () => {
    check(schema.broken_names("Wide") == [:undefined(last)], "a chain's end")
    check(schema.all_broken_names() == [:undefined(last)], "a chain's end")
  })

  schema.define(last, :named("Alias {half}"))
  names = List.filled_by(size - half, at => "Alias {half + at}").sorted()
  looped = names.map(name => Unresolved.alias_loop(name))
  timed("list a long alias loop at the end of such a chain", () => {
    check(schema.broken_names("Wide") == looped, "a long loop")
    check(schema.all_broken_names() == looped, "a long loop")
  })
}

fn fetch(name: Str) -> Type {
  number = name.strip_prefix("T") else return :chars(3)
  :record([("back", :optional(:named("Root"))), ("code", :named("U{number}"))])
}

// Defines all that Root's list has until it's empty, and returns the lists.
fn load_root(width: Int) -> List<List<Unresolved>> {
  var schema = Schema.new(), lists = List<List<Unresolved>>()
  schema.define("Root", :record(List<Field>.filled_by(width, at => ("{at}", :named("T{at}")))))
  while lists.last()?.size != 0 {
    listed = schema.broken_names("Root")
    for problem in listed {
      :undefined(name) = problem else fail problem
      schema.define(name, fetch(name))
    }

    lists.push(listed)
  }

  check(schema.hashed_count() == 0, "what a list hashes")
  _ = schema.fingerprint("Root")
  lists
}

fn loader(size: Int) {
  timed("load a wide record by levels, and fingerprint it", () => {
    check(load_root(size / 2).map(list => list.size) == [size / 2, size / 2, 0], "the levels")
  })

  var lists = List<List<Unresolved>>()
  timed("the same with 40,000 fields", limit: fixed_limit, () => { lists = load_root(40_000) })
  check(lists.map(list => list.size) == [40_000, 40_000, 0], "the levels")
  check(
    lists[0][..4] == [:undefined("T0"), :undefined("T1"), :undefined("T10"), :undefined("T100")],
    "the first level's order",
  )
}

// Says on which line a text is refused.
fn refused_line(text: Str) -> Int? {
  var schema = Schema.new()
  _ = schema.read_text(text) catch refusal { return refusal.line }
  none
}

fn tangled_text(size: Int) {
  var ours = tangle(size, seed: 4), theirs = Schema.new(), text = ""
  timed("write a tangled cycle of records as text", () => { text = ours.whole_text() })
  timed("read that text", () => check(theirs.read_text(text).is_empty(), "a tangle's names"))
  check(theirs.whole_text() == text, "a tangle's text")

  all = ours.fingerprints()
  checks = all.map((name, found) => "check \"{name}\" {found}\n").join("")
  timed("read it again with a check of each type", () => {
    check(ours.read_text(checks + text) == all.keys(), "a tangle's checks")
  })

  check(ours.fingerprints() == all and ours.hashed_count() == size, "what a reading rehashes")
  timed("as many small texts written and read beside it", () => {
    for at in 0..size {
      _ = ours.read_text("Leg = chars({at})")
      check(ours.read_text(ours.type_text("Leg")) == ["Leg"], "a small text")
    }
  })

  for at in 0..size { check(ours.remove("Fare {at}"), "a removal") }
  timed("as many whole texts, once the cycle is gone", () => {
    for _ in 0..size {
      check(ours.whole_text() == "Leg = chars({size - 1})\n", "what's left")
    }
  })
}

fn round_trip(label: Str, text: Str) {
  timed(label, () => {
    var schema = Schema.new()
    _ = schema.read_text(text)
    check(schema.whole_text() == text, label)
  })
}

fn awkward_texts(size: Int) {
  opening = "record(a: text, b: choice(c: array(1, optional(".repeat(size)
  closing = "))), d: text)".repeat(size)
  round_trip("read and write records and choices nested that deep", "A = {opening}A{closing}\n")
  timed("refuse them unclosed, or for a repeated field", () => {
    check(refused_line("\nA = {opening}") == 2, "unclosed records")
    check(refused_line("\nA = {opening}record(a: A, a: A){closing}") == 2, "a deep repeat")
  })

  fields = List.filled_by(size, at => "f{at.zero_pad(9)}: T{at}").join(", ")
  round_trip("read and write a record that wide", "A = record({fields})\n")
  round_trip("read and write a name with that many escapes", "\"{`é\x0a\"`.repeat(size)}\" = A\n")
  timed("refuse a number that long, after that many comments", () => {
    text = "{"# (\r\n".repeat(size)}A = chars({"9".repeat(size + 10)})"
    check(refused_line(text) == size + 1, "a long number")
  })
}

// These have checks, so their sizes are fixed by the fingerprints that they state.
fn deep_and_long_texts() {
  deep =
    "check Deep 0ac1741803611467\nDeep = {"list(".repeat(1_000_000)}text{")".repeat(1_000_000)}\n"
  timed("read and write a million lists, one inside another", limit: fixed_limit, () => {
    var schema = Schema.new()
    check(schema.read_text(deep) == ["Deep"] and schema.type_text("Deep") == deep, "a deep text")
  })

  timed("fill a gap with them, through a conflict", limit: fixed_limit, () => {
    var schema = Schema.new()
    schema.define("Item", :named("Word"))
    text = deep.replace("text", "Item") + "Item = text\nWord = text"
    check(schema.fill_gaps(text) == Filled { checked: ["Deep"], conflicts: ["Item"] }, "a deep gap")
  })

  timed("refuse them without the last parenthesis", limit: fixed_limit, () => {
    check(refused_line(deep.trim_suffix(")\n") + "\n") == 2, "an unclosed text")
  })

  ring = List.filled_by(70_000, at => "T{at} = array({at}, T{(at + 1) % 70_000})\n").join("")
  timed("read a checked ring of 70,000 definitions", limit: fixed_limit, () => {
    var schema = Schema.new()
    check(schema.read_text("check T38634 f82d98acc7f74ae1\n{ring}") == ["T38634"], "a ring's text")
  })
}

// Says why filling a schema's gaps is refused.
fn unfilled(edit schema: Schema, text: Str) -> Refusal? {
  _ = schema.fill_gaps(text) catch refusal { return refusal }
  none
}

fn tangled_gaps(size: Int) {
  var theirs = tangle(size, seed: 5), ours = Schema.new()
  text = theirs.whole_text()
  timed("fill an empty schema's gaps with a tangled cycle", () => {
    check(ours.fill_gaps(text).conflicts.is_empty(), "an empty schema's conflicts")
  })

  all = theirs.fingerprints()
  checked = all.map((name, found) => "check \"{name}\" {found}\n").join("") + text

  // Each of ours becomes an alias for the same structure.
  _ = ours.read_text(text.lines().map(line => "\"Our {line[1..]}\n").join(""))
  for at in 0..size { ours.define("Fare {at}", :named("Our Fare {at}")) }
  timed("fill them again, with each type checked and a conflict", () => {
    filled = Filled { checked: all.keys(), conflicts: all.keys().sorted() }
    check(ours.fill_gaps(checked) == filled, "a tangle's conflicts")
  })

  timed("refuse a small text whose check leads into that cycle", () => {
    small = "\"Fare 0\" = text\ncheck \"Fare 0\" 406a202b87a1b639"
    check(unfilled(edit ours, small)?.line == 2, "a check that wouldn't hold")
  })

  ours.define("Our Fare 0", :text)
  timed("refuse the large text, and list all of its conflicts", () => {
    fault = unfilled(edit ours, checked)?.fault
    check(
      fault is some(:check_conflicts(_, listed)) and listed == all.keys().sorted(),
      "a long list",
    )
  })

  check(ours.hashed_count() == 0, "what filling gaps hashes")
}

// A small text is quick beside a large schema that its checks don't lead into.
fn gaps_beside_a_ring() {
  var schema = numbered_ring()
  timed("fill gaps 20,000 times beside a ring of 70,000", times: many, limit: fixed_limit, () => {
    check(
      schema.fill_gaps(agency_text) == Filled { checked: ["Price"], conflicts: [] },
      "a small text",
    )
  })

  timed("the same with a conflict that no check reaches", times: many, limit: fixed_limit, () => {
    check(schema.fill_gaps(agency_text + "T0 = text").conflicts == ["T0"], "a small conflict")
  })

  schema.define("Terms", :text)
  timed("the same with one that's refused", times: many, limit: fixed_limit, () => {
    check(unfilled(edit schema, agency_text)?.line == 1, "a small refusal")
  })
}

// So is one whose checks lead into a hashed ring. Here the limit covers hashing that ring too.
fn gaps_into_a_ring() {
  timed("refuse 40,000 texts that lead into a hashed ring", limit: fixed_limit, () => {
    var schema = numbered_ring()
    _ = schema.fingerprint("T0")
    direct = "T0 = text\ncheck T0 406a202b87a1b639"
    boxed = "check Box a1c1892f5632dfcd\nBox = optional(T0)\nT0 = text"
    for_t0 = Refusal { line: 2, fault: :check_conflicts("T0", ["T0"]) }
    for_box = Refusal { line: 1, fault: :check_conflicts("Box", ["T0"]) }
    timed("  with a check of ours", times: many, limit: fixed_limit, () => {
      check(unfilled(edit schema, direct) == for_t0, "a check of ours")
    })

    timed("  with a check of a gap", times: many, limit: fixed_limit, () => {
      check(unfilled(edit schema, boxed) == for_box, "a check of a gap")
    })

    check(schema.hashed_count() == 70_000, "what a refusal hashes")
  })

  timed("accept 20,000 that do", limit: fixed_limit, () => {
    var schema = Schema.new()
    for at in 0..70_000 {
      schema.define("L{at}", :list(:named("L{(at + 1) % 70_000}")))
    }

    _ = schema.fingerprint("L0")
    text = "check Box eb94ad05a275e0d3\nBox = optional(L0)\nL0 = list(L0)"
    timed("  with a harmless conflict", times: many, limit: fixed_limit, () => {
      check(schema.fill_gaps(text) == Filled { checked: ["Box"], conflicts: ["L0"] }, "a box")
      check("{schema.fingerprint("Box")}" == "eb94ad05a275e0d3", "a box's fingerprint")
    })
  })
}

// The ways in which a type can reach a great deal. Some have the structure of `Big = list(Big)`.
table Bulk    | is_endless_list: Bool {
  ring        | true
  tangle      | false
  chain       | false
  aliases     | true
  nesting     | true
  wide_record | false
  long_names  | false
}

// Each type is a link to the next, but for the last one.
fn define_links(edit schema: Schema, size: Int, last: Type, link: fn(Type) -> Type) {
  for at in 0..size - 1 { schema.define("Fare {at}", link(:named("Fare {at + 1}"))) }
  schema.define("Fare {size - 1}", last)
}

// Returns a schema in which Big reaches a great deal.
fn schema_with_big(bulk: Bulk, size: Int) -> Schema {
  // Big is an alias for the first of many definitions, unless it's large itself.
  first: Type = :named("Fare 0")
  var schema = Schema.new(), big = first
  match bulk {
    :ring => define_links(edit schema, size, last: :list(first), next => :list(next))
    :tangle => schema = tangle(size, seed: 6)
    :chain => define_links(edit schema, size, last: :text, next => :list(next))
    :aliases => define_links(edit schema, size, last: :list(first), next => next)
    :nesting => big = nested_lists(size, "Big")
    :wide_record => big = :record(List<Field>.filled_by(size, at => ("{at}", :named("Big"))))
    :long_names => {
      long = "x".repeat(100 * size)
      schema.define(long, :list(:named("Big")))
      big = :record([(long, :named(long))])
    }
  }

  schema.define("Big", big)
  schema
}

// A small text is quick whatever our hashed types reach, and however its check leads into them.
fn gaps_into_bulk(bulk: Bulk, size: Int) {
  var ours = schema_with_big(bulk, size), theirs = Schema.new()
  _ = ours.fingerprint("Big")
  count = ours.hashed_count()
  _ = theirs.read_text("""
    Big = list(Big)
    Alias = Big
    Box = optional(Big)
    Loop = record(big: Big, next: Loop)
    Turn = list(Big)
    """)

  timed("fill gaps from small texts that lead into: {bulk}", () => {
    for name in ["Big", "Alias", "Box", "Loop", "Turn"] {
      text = theirs.type_text(name)
      timed("  with a check of {name}", times: many, limit: fixed_limit, () => {
        check((unfilled(edit ours, text) is none) == bulk.is_endless_list, "{bulk} {name}")
      })
    }
  })

  check(ours.hashed_count() == count, "what filling gaps hashes")
}

fn main() {
  size = type_count()
  one_tangle(size)
  no_cycle(size)
  small_cycles(size)
  rings(size)
  opposite_ring(size)
  partners(size)
  aliases(size)
  nesting(size)
  loops_on_a_hub(size)
  published_ring()
  broken_names(size)
  arrivals(size)
  listed_tangle(size)
  listed_aliases(size)
  loader(size)
  tangled_text(size)
  awkward_texts(size)
  deep_and_long_texts()
  tangled_gaps(size)
  gaps_beside_a_ring()
  gaps_into_a_ring()
  for bulk in Bulk.all { gaps_into_bulk(bulk, size) }
}
