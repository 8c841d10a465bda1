// Rules 7 and 8, on the texts that are accepted and refused.
import random
import typeprint { Fault, Fingerprint, Refusal, Schema }
import ./fare_texts {
  agency_text, cents_line, fare_check, fare_line, fare_text, route_line, rule_line,
}
import ./refusals
import ./text_samples { airline }

test "an empty text is accepted, and has no names" {
  var schema = Schema.new()
  expect schema.read_text("").is_empty() and schema.whole_text() == ""
}

test "a partner's text leads to the path that differs" {
  var agency = Schema.new()
  expect agency.read_text(agency_text) == ["Price"]
  found = airline().difference("Fare", agency, "Price") else panic("they differ")
  expect "{found}" == "rules[].carrier: chars(2) versus chars(3)"
}

test "odd names read back" {
  var schema = Schema.new()
  expect schema.read_text(text_samples.odd_text) == ["check"]
  expect schema.type_text("check") == text_samples.odd_text
}

test "a text that was edited by hand may have broken names" {
  var schema = Schema.new()
  text = """
    # Legs
    Leg = record(
      to: Airport,  # not here yet
      "from" : Airport,
    )

    A=A
    """
  expect schema.read_text(text.replace("\n", "\r\n")).is_empty()
  expect schema.all_broken_names() == [:alias_loop("A"), :undefined("Airport")]
  expect schema.whole_text() == "A = A\nLeg = record(from: Airport, to: Airport)\n"
}

test "checks may stand anywhere, and their names are returned in the text's order" {
  var schema = Schema.new()
  rule_check = "check Rule B938D28685A75DA8\n"
  text = rule_line + rule_check + fare_check + fare_line + cents_line + "A = Nope\n" + rule_check
  expect schema.read_text(text) == ["Rule", "Fare", "Rule"]
}

fn refused(text: Str) -> Text { "{refusals.by_airline(:read_text, text)}" }

const altered: Text = fare_text.replace("chars(2)", "chars(3)")

test refused {
  "Cents = unsigned(64)\nBig = chars(4294967296)" => "line 2: a number is over 4294967295"
  "A = text\n\nA = text"                          => "line 3: A is defined twice"
  "A = text\nB = record(\na: text,\na: boolean)"  => "line 2: two fields are named a"
  "text = boolean"                                => "line 1: expected quotes around text, if it's a type's name"
  "A = list(text"                                 => "line 1: expected `)`"
  "A = text B = text"                             => "line 1: expected the line's end"
  altered                                         => "line 1: Fare has the fingerprint 82eb578267adb432, and not the stated one"
  altered + "Oops\n"                              => "line 5: expected `=`"
  fare_text.trim_suffix(rule_line)                =>
    "line 1: Fare can't be checked, since the text doesn't define Rule"
  fare_check                                      => "line 1: Fare can't be checked, since the text doesn't define Fare"
  fare_check + "Fare = Fare"                      =>
    "line 1: Fare can't be checked, since Fare is only an alias for itself"
  "\"\\x0a\" = text\r\n# \r\n\"\\x0A\" = text"    => `line 3: "\x0a" is defined twice`
}

test "the first fault is given, and a check is judged only if there's no other" {
  repeated = "B = list(choice(\n\"a\": text, a: text))\n"
  expect refusals.by_airline(:read_text, repeated + "Oops")
    == Refusal { line: 1, fault: :repeated_field("a") }
  expect refusals.by_airline(:read_text, altered + repeated).line == 5
  expect refusals.by_airline(:read_text, altered + cents_line + repeated)
    == Refusal { line: 5, fault: :defined_twice("Cents") }

  wrong = "check Fare 4caa9182382a6e63\n"
  found: Fault = :wrong_fingerprint("Fare", Fingerprint { value: 0x4caa_9182_382a_6e62 })
  expect refusals.by_airline(:read_text, fare_text + wrong + "check A 0000000000000000")
    == Refusal { line: 5, fault: found }
}

test "reading a text again rehashes only what reaches a change" {
  var schema = airline()
  _ = schema.fingerprints()
  _ = schema.read_text(each(schema.whole_text(), fare_text))
  _ = schema.fingerprints()
  expect schema.hashed_count() == 4

  _ = schema.read_text("Cents = unsigned(64)")
  all = schema.fingerprints()
  expect schema.hashed_count() == 7
  expect "{all["Fare"]} {all["Route"]}" == "0ec59d7e8ae7e594 ed8ef1abb6e8b940"
  expect schema.whole_text() == "Cents = unsigned(64)\n" + fare_line + route_line + rule_line
}

test "a whole schema reads back as the same definitions" (seed: u64) {
  var rng = random.new(seed), ours = Schema.new(), theirs = Schema.new()
  style = text_samples.any_style(edit rng)
  definitions = text_samples.edit_at_random(edit rng, edit ours, style)
  expect theirs.read_text(ours.whole_text()).is_empty()
  expect theirs.whole_text() == ours.whole_text()
  expect theirs.all_broken_names() == ours.all_broken_names()
  for name, _ in definitions {
    expect theirs.broken_names(name) == ours.broken_names(name)
    if ours.broken_names(name).is_empty() {
      expect theirs.fingerprint(name) == ours.fingerprint(name)
    }
  }
}

test "a type keeps its fingerprint, whatever the receiver holds" (seed: u64) {
  var rng = random.new(seed), ours = Schema.new(), theirs = Schema.new()
  style = text_samples.any_style(edit rng)
  _ = text_samples.edit_at_random(edit rng, edit ours, style)
  if rng.chance(0.7) {
    _ = text_samples.edit_at_random(edit rng, edit theirs, style)
  }

  for name in style.names {
    text = ours.type_text(name) catch _ { continue }
    expect theirs.read_text(text) == [name]
    expect theirs.fingerprint(name) == ours.fingerprint(name)
    expect theirs.type_text(name) == text
  }
}
