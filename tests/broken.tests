// Rule 6, on the lists of broken names.
import random
import typeprint { Schema, Type, Unresolved }
import ./model { Definitions }
import ./samples { Spelling, Style }

fn undefined(missing: [Text]) -> List<Unresolved> {
  missing.map(name => Unresolved.undefined(name))
}

fn unfinished_fares() -> Schema {
  var schema = Schema.new()
  schema.define("Fare", :record([
    ("amount", :named("Money")),
    ("rules", :list(:named("Rule"))),
    ("tax", :named("Tax")),
  ]))
  schema.define("Rule", :record([
    ("carrier", :named("Carrier")),
    ("fares", :list(:named("Fare"))),
    ("fee", :named("Money")),
  ]))
  schema
}

test "lists follow a schema as it's loaded, and as a type is removed" {
  var schema = unfinished_fares()
  expect schema.broken_names(each("Fare", "Rule")) == undefined(["Carrier", "Money", "Tax"])
  expect schema.all_broken_names() == undefined(["Carrier", "Money", "Tax"])
  expect schema.hashed_count() == 0

  schema.define("Money", :record([("currency", :named("Currency")), ("units", :signed(64))]))
  schema.define("Tax", :named("Money"))
  schema.define("Carrier", :chars(2))
  expect schema.broken_names("Fare") == undefined(["Currency"])
  expect schema.broken_names("Carrier").is_empty()

  schema.define("Currency", :chars(3))
  for name in ["Fare", "Rule", "Money", "Tax", "Carrier", "Currency"] {
    expect schema.broken_names(name).is_empty()
  }

  expect schema.all_broken_names().is_empty()
  before = schema.fingerprints()
  expect schema.hashed_count() == 6

  expect schema.remove("Money")
  expect schema.broken_names("Fare") == undefined(["Money"])
  expect schema.all_broken_names() == undefined(["Money"])
  expect schema.broken_names("Currency").is_empty()
  expect schema.fingerprint("Currency") == before["Currency"] and schema.hashed_count() == 6
}

test "a loop's aliases are listed, and not those that lead to a broken name" {
  var schema = Schema.new()
  for (alias, target) in [("A", "C"), ("C", "A"), ("X", "A"), ("Y", "B")] {
    schema.define(alias, :named(target))
  }

  schema.define("Top", :choice([
    ("p", :named("X")),
    ("q", :named("Y")),
    ("r", :optional(:named("a"))),
  ]))

  // The lists are checked before and after each failure, in all 120 orders.
  var unasked: List<Text> = ["A", "C", "X", "Y", "Top"], order = each(0..120)
  loop {
    expect schema.broken_names("Top")
      == [:alias_loop("A"), :undefined("B"), :alias_loop("C"), :undefined("a")]
    expect schema.broken_names("X") == [:alias_loop("A"), :alias_loop("C")]
    expect schema.broken_names("Y") == undefined(["B"])
    expect schema.all_broken_names() == schema.broken_names("Top")
    if unasked.is_empty() { return }

    at = order % unasked.size
    order /= unasked.size
    expect schema.fingerprint(unasked.remove(at)) fails _
  }
}

test "a name that's only asked about, or is no longer mentioned, is in no list but its own" {
  var schema = Schema.new()
  expect schema.fingerprint("Nope") fails :undefined("Nope")
  expect schema.broken_names("Nope") == undefined(["Nope"])
  expect schema.all_broken_names().is_empty()

  schema.define("Leg", :list(:named("Airprot")))
  expect schema.broken_names(each("Leg", "Airprot")) == undefined(["Airprot"])
  expect schema.all_broken_names() == undefined(["Airprot"])

  schema.define("Leg", :list(:chars(3)))
  expect schema.broken_names("Leg").is_empty()
  expect schema.broken_names("Airprot") == undefined(["Airprot"])
  expect schema.all_broken_names().is_empty()

  schema.define("Leg", :list(:named("Airprot")))
  expect schema.remove("Leg")
  expect schema.all_broken_names().is_empty()
}

// These are in the order of their bytes. UTF-16 would put the last two the other way round.
const names: List<Text> = ["", "T10", "T2", "Z", "a", "a\0", "é", "ｚ", "𝑧"]

test "a list is sorted by bytes" {
  var schema = Schema.new()
  schema.define("Top", :record(List.filled_by(names.size, at => ("{9 - at}", :named(names[at])))))
  expect schema.broken_names("Top") == undefined(names)
  expect schema.all_broken_names() == undefined(names)
}

fn expect_right_lists(schema: Schema, definitions: Definitions, asked: [Text]) {
  expect schema.all_broken_names() == model.broken_names(definitions, definitions.keys())
  for name in asked {
    expect schema.broken_names(name) == model.broken_names(definitions, [name])
  }
}

fn expect_fingerprint_agrees(edit schema: Schema, name: Str) {
  listed = schema.broken_names(name)
  _ = schema.fingerprint(name) catch problem {
    expect listed.has(problem)
    return
  }

  expect listed.is_empty()
}

fn expect_fingerprints_agree(edit schema: Schema) {
  listed = schema.all_broken_names()
  _ = schema.fingerprints() catch problem {
    expect listed.has(problem)
    return
  }

  expect listed.is_empty()
}

test "after any edits and calls, lists are the model's, and fingerprints agree" (seed: u64) {
  var rng = random.new(seed), schema = Schema.new(), definitions = Definitions()
  used = names[..1 + rng.below(names.size)]
  style = Style { names: used, spelling: Spelling { widths: [0, 1] }, variety: 0.5 }
  alias_chance = rng.float()
  for _ in 0..40 {
    edited = samples.pick(edit rng, used)
    if style.any_edit(edit rng, alias_chance, compound_chance: 0.6) is some(whole) {
      schema.define(edited, whole)
      definitions[edited] = whole
    } else {
      expect schema.remove(edited) == (definitions.swap_remove(edited) is not none)
    }

    // Asking for only some leaves a mix of stale, current and broken types.
    for _ in 0..rng.below(3) {
      expect_fingerprint_agrees(edit schema, samples.pick(edit rng, used))
    }

    if rng.chance(0.2) { expect_fingerprints_agree(edit schema) }
    expect_right_lists(schema, definitions, used)
  }
}

const three_names: List<Text> = ["A", "B", "C"]

// A name may be undefined, a scalar, an alias for any of the three, or a record of any two.
fn small_definitions() -> List<Type?> {
  var all: List<Type?> = [none, Type.text]
  for first in three_names {
    all.push(Type.named(first))
    for second in three_names {
      all.push(Type.record([("a", :named(first)), ("b", :named(second))]))
    }
  }

  all
}

test "the same holds of every small schema, and after every edit to one of its names" {
  options = small_definitions()
  var definitions = Definitions()
  for name in three_names {
    if options[each(0..options.size)] is some(whole) { definitions[name] = whole }
  }

  var schema = samples.schema_of(definitions)
  for name in three_names { expect_fingerprint_agrees(edit schema, name) }
  expect_right_lists(schema, definitions, three_names)

  for option in options {
    var edited = copy schema
    if option is some(whole) { edited.define("B", whole) } else { _ = edited.remove("B") }
    expect_fingerprints_agree(edit edited)
    for name in three_names { expect_fingerprint_agrees(edit edited, name) }
  }
}
