// Rules 8, 11 and 12, on the texts that fill a schema's gaps.
import random { Rng }
import typeprint { Fault, Filled, Refusal, Schema }
import ./fare_texts {
  agency_text, airline_text, cents_line, fare_check, fare_line, fare_text, route_line, rule_line,
}
import ./model { Definitions }
import ./refusals
import ./samples
import ./text_model
import ./text_samples { airline, schema_from_text }

test "only what's missing is added, and nothing is hashed again" {
  var schema = airline()
  _ = schema.fingerprints()
  expect schema.hashed_count() == 4

  text = "Cents = unsigned(64)\nTax = record(code: chars(2), amount: Cents)\n" + route_line
  expect schema.fill_gaps(text) == Filled { checked: [], conflicts: ["Cents"] }
  expect schema.whole_text() == airline_text + "Tax = record(amount: Cents, code: chars(2))\n"

  all = schema.fingerprints()
  expect schema.hashed_count() == 5
  expect "{all["Fare"]} {all["Tax"]}" == "4caa9182382a6e62 29366ff75142cdef"
}

test "a partner's type can be compared with ours in one schema" {
  var schema = airline()
  for _ in 0..2 {
    expect schema.fill_gaps(agency_text) == Filled { checked: ["Price"], conflicts: [] }
    found = schema.difference("Fare", schema, "Price") else panic("they differ")
    expect "{found}" == "rules[].carrier: chars(2) versus chars(3)"
  }
}

test "a name that was removed is a gap, though it's still mentioned" {
  var schema = airline()
  text = schema.type_text("Fare")
  expect schema.remove("Cents")
  if each(false, true) { expect schema.fingerprint("Fare") fails :undefined("Cents") }
  expect schema.fill_gaps(text) == Filled { checked: ["Fare"], conflicts: [] }
  expect schema.all_broken_names().is_empty()
  expect "{schema.fingerprint("Fare")}" == "4caa9182382a6e62"
}

test "a conflict is what ordinary reading would count as an edit" {
  var schema = airline()
  text = """
    Rule = record("fares": list(Fare), carrier: chars(2))
    Fare = record(amount: unsigned(32), rules: list(Rule))
    Cents = signed(32)
    """
  expect schema.fill_gaps(text).conflicts == ["Cents", "Fare"]
  expect schema.whole_text() == airline_text
}

test "conflicts are sorted by their bytes, and a name that the text only mentions isn't one" {
  ours = "\"é\" = A\nb = A\nZ = A\n\"\" = A\nA = text\nB = text\n"
  var schema = schema_from_text(ours)
  theirs = "b = B\n\"é\" = B\n\"\" = B\nZ = B\n"
  expect schema.fill_gaps(theirs).conflicts == ["", "Z", "b", "é"]
}

test "ours stays even if it's broken" {
  var schema = schema_from_text("A = A")
  expect schema.fill_gaps("A = text\nB = list(A)") == Filled { checked: [], conflicts: ["A"] }
  expect schema.whole_text() == "A = A\nB = list(A)\n"
  expect schema.all_broken_names() == [:alias_loop("A")]
}

fn refused(text: Str) -> Text { "{refusals.by_airline(:fill_gaps, text)}" }

// This is a partner's Fare, with a Rule of its own.
const other_fare: Text =
  "check Fare 82eb578267adb432\n" + cents_line + fare_line + rule_line.replace("(2)", "(3)")

test refused {
  "Tax = text\nCents = chars(4294967296)"     => "line 2: a number is over 4294967295"
  "Cents = text\nCents = text"                => "line 2: Cents is defined twice"
  "Tax = text\ncheck Tax 0000000000000000"    =>
    "line 2: Tax has the fingerprint 406a202b87a1b639, and not the stated one"
  "Cents = record(a: text, a: text)"          => "line 1: two fields are named a"
  fare_check                                  => "line 1: Fare can't be checked, since the text doesn't define Fare"
  "Tax = text\n" + other_fare                 =>
    "line 2: Fare wouldn't have the stated fingerprint, since it reaches a conflict: Rule"
  "check Cents fc82b8eed253c995\ncheck Tax 406a202b87a1b639\nTax = Route\nRoute = text\n"
    + other_fare                              =>
      "line 2: Tax wouldn't have the stated fingerprint, since it reaches a conflict: Route"
  other_fare + "check Cents 0000000000000000" =>
    "line 5: Cents has the fingerprint fc82b8eed253c995, and not the stated one"
}

const tax_text = """
  check Tax a14cd4b6316fcddf
  Cents = unsigned(32)
  Fare = record(amount: Cents, rules: list(Rule))
  Route = text
  Rule = record(carrier: chars(3), fares: list(Fare))
  Tax = record(amount: Cents, rule: Rule)
  """

test "a refusal names the conflicts that the checked type reaches, even harmless ones" {
  var schema = airline()
  if each(false, true) { _ = schema.fingerprints() }
  words = "line 1: Tax wouldn't have the stated fingerprint, since it reaches a conflict"
  expect ("{schema.fill_gaps(tax_text)}" catch e { "{e}" }) == "{words}: Rule"

  schema.define("Cents", :signed(32))
  schema.define("Fare", :record([("amount", :unsigned(32)), ("rules", :list(:named("Rule")))]))
  expect ("{schema.fill_gaps(tax_text)}" catch e { "{e}" }) == "{words}: Cents, Fare, Rule"
  expect schema.fill_gaps(tax_text) fails Refusal {
    line: 1,
    fault: :check_conflicts("Tax", ["Cents", "Fare", "Rule"]),
  }
}

test "it follows the text's definitions and not ours, and hands over the names as they are" {
  var schema = schema_from_text("A = list(Ours)\nOurs = text\n\"text\" = text\n\"\\x0a\" = text")
  text = """
    check A 406a202b87a1b639
    A = "text"
    "text" = "\\x0a"
    "\\x0a" = Gap
    Gap = text
    Ours = boolean
    """
  fault: Fault = :check_conflicts("A", ["\n", "A", "text"])
  expect schema.fill_gaps(text) fails Refusal { line: 1, fault: found } and found == fault
  expect "{fault}".ends_with(`a conflict: "\x0a", A, "text"`)
}

test "a checked type mustn't reach a name of ours that would stay broken" {
  ours = each("A = A\n", "A = Nope\n", "A = B\n")
  var schema = schema_from_text(ours)
  expect schema.fill_gaps("B = A\nA = text\ncheck B 406a202b87a1b639") fails Refusal {
    line: 3,
    fault: :check_conflicts("B", ["A"]),
  }

  expect schema.whole_text() == ours
}

test "a conflict that no check reaches is only listed" {
  var schema = airline()
  expect schema.fill_gaps(agency_text + "Rule = Terms")
    == Filled { checked: ["Price"], conflicts: ["Rule"] }
  expect "{schema.fingerprint("Price")}" == "82eb578267adb432" and schema.hashed_count() == 2
}

test "so is one that leaves the checked type with its stated fingerprint" {
  // Our Cents has the text's structure, once the text has filled the gap that it leads to.
  var schema = schema_from_text("Cents = Money\nMoney = Word")
  expect schema.fill_gaps(fare_text + "Word = unsigned(32)")
    == Filled { checked: ["Fare"], conflicts: ["Cents"] }
  expect schema.hashed_count() == 0
  expect "{schema.fingerprint("Fare")}" == "4caa9182382a6e62"
}

test "a checked type may lead into a cycle of ours, hashed or not, and is written with it" {
  var schema = airline()
  is_hashed = each(false, true)
  if is_hashed { _ = schema.fingerprints() }
  check = "check Price 4caa9182382a6e62\n"
  price_line = "Price = record(amount: unsigned(32), rules: list(Rule))\n"
  text = check + price_line + "Rule = record(carrier: chars(2), fares: list(Price))\n"
  expect schema.fill_gaps(text) == Filled { checked: ["Price"], conflicts: ["Rule"] }
  expect schema.hashed_count() == if is_hashed { 4 } else { 0 }
  expect schema.type_text("Price") == check + cents_line + fare_line + price_line + rule_line
  expect schema.hashed_count() == if is_hashed { 5 } else { 4 }
}

test "a text can settle the fingerprint of a type of ours, outside any check" {
  var schema = schema_from_text("Fare = record(tax: Tax)")
  expect schema.fill_gaps("check Note 406a202b87a1b639\nNote = text\nTax = boolean")
    == Filled { checked: ["Note"], conflicts: [] }
  expect "{schema.fingerprint("Fare")}" == "cc53d02d2cd77b6a"
  expect schema.fill_gaps("Tax = unsigned(32)") == Filled { checked: [], conflicts: ["Tax"] }
  expect "{schema.fingerprint("Fare")}" == "cc53d02d2cd77b6a"
}

// Fills the gaps twice, in a schema that has these definitions and has hashed some of them.
fn compare_with_model(edit rng: Rng, ours: Definitions, text: Str) {
  var schema = samples.schema_of(ours)
  known = Map.of_pairs(ours.keys().filter(_ => rng.chance(0.5)).filter_map(name => {
    (name, schema.fingerprint(name) catch _ { return none })
  }))

  count = schema.hashed_count()
  var definitions = copy ours
  {
    filling = text_model.filling_of(ours, text)
    answer = Filled { checked: filling.checked, conflicts: filling.conflicts }
    for _ in 0..2 { expect schema.fill_gaps(text) == answer }
    definitions = filling.definitions
  } catch text_model.RefusedAt { line, conflicts } {
    // The text has no fault of its own, so only a conflict can make a schema refuse it.
    spelled = conflicts.map(name => text_model.type_name(name)).join(", ")
    for _ in 0..2 {
      refusal = refusals.caught(edit schema, :fill_gaps, text)
      expect refusal.line == line and not conflicts.is_empty()
      expect refusal.fault is :check_conflicts(_, listed) and listed == conflicts
      expect "{refusal}".ends_with("since it reaches a conflict: {spelled}")
    }
  }

  expect schema.whole_text() == text_model.whole_text(definitions)
  for name, before in known { expect schema.fingerprint(name) == before }
  expect schema.hashed_count() == count

  // No failure that was remembered outlives its gap.
  var fresh = samples.schema_of(definitions)
  for name, _ in definitions {
    found = some(schema.fingerprint(name)) catch _ { none }
    expect found == (some(fresh.fingerprint(name)) catch _ { none })
  }
}

test "gaps are filled as in the model, with odd names and broken ones" (seed: u64) {
  var rng = random.new(seed), ours = Schema.new()
  style = text_samples.any_style(edit rng)
  text = text_samples.any_text(edit rng, style, check_chance: 0.3)
  compare_with_model(edit rng, text_samples.edit_at_random(edit rng, edit ours, style), text)
}

// Each side writes the same cycles its own way, so most conflicts spoil no check, and a few do.
test "so they are between partners who nearly agree" (seed: u64) {
  var rng = random.new(seed)
  spelling = samples.any_spelling(edit rng)
  originals = samples.any_definitions(edit rng, spelling)
  theirs = samples.with_twins(edit rng, originals, "'")
  text = text_samples.checked_text(edit rng, theirs, check_chance: 0.3)
  var ours = samples.with_twins(edit rng, originals, "'")
  style = samples.Style { names: ours.keys() + ["Nope"], spelling, variety: 0.3 }
  ours.retain((_, _) => rng.chance(0.7))
  if rng.chance(0.5) {
    ours[samples.pick(edit rng, style.names)] = text_samples.any_type(edit rng, style)
  }

  compare_with_model(edit rng, ours, text)
}
