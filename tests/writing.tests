// Rule 7, and the text that's written.
import random
import typeprint { Schema, Type }
import ./fare_texts { airline_text, fare_line, fare_text, route_line, rule_line }
import ./model
import ./text_model
import ./text_samples { airline }

test "a whole schema's text is sorted, hashes nothing and may have broken names" {
  var schema = airline()
  expect schema.whole_text() == airline_text
  expect schema.remove("Cents")
  expect schema.whole_text() == fare_line + route_line + rule_line
  expect schema.hashed_count() == 0
  expect Schema.new().whole_text() == ""
}

test "a type's text is its check and just what it reaches" {
  var schema = airline()
  expect schema.type_text("Fare") == fare_text
  expect schema.hashed_count() == 3
  expect schema.type_text("Nope") fails :undefined("Nope")

  expect schema.remove("Cents")
  expect schema.type_text("Fare") fails :undefined("Cents")
  expect schema.type_text("Route") == "check Route ed8ef1abb6e8b940\n" + route_line

  schema.define("Cents", :named("Cents"))
  expect schema.type_text("Fare") fails :alias_loop("Cents")
}

test "odd names are quoted, and are sorted by their own bytes" {
  var schema = text_samples.odd_names()
  expect schema.type_text("check") == text_samples.odd_text
}

// Uses one name for a type, for a field and in a mention.
fn spelled(name: Str) -> Text {
  var schema = Schema.new()
  schema.define(name, :record([(name, :named(name))]))
  schema.whole_text().trim_suffix("\n")
}

test spelled {
  "_a9Z"  => "_a9Z = record(_a9Z: _a9Z)"
  "check" => "check = record(check: check)"
  "Text"  => "Text = record(Text: Text)"
  "text"  => `"text" = record(text: "text")`
  ""      => `"" = record("": "")`
  "9a"    => `"9a" = record("9a": "9a")`
  "é #"   => `"é #" = record("é #": "é #")`
  `"\`    => `"\"\\" = record("\"\\": "\"\\")`
  "\0\n"  => `"\x00\x0a" = record("\x00\x0a": "\x00\x0a")`
}

test "every character is spelled as the model spells it" {
  name = "{each("", "a")}{Char(u8(each(0..256)))}"
  expect "{spelled(name)}\n"
    == text_model.whole_text(Map.of_pairs([(name, Type.record([(name, :named(name))]))]))
}

test "a whole schema's text depends only on its definitions" (seed: u64) {
  var rng = random.new(seed), schema = Schema.new()
  style = text_samples.any_style(edit rng)
  definitions = text_samples.edit_at_random(edit rng, edit schema, style)
  expect schema.whole_text() == text_model.whole_text(definitions)
}

test "a type's text depends only on what it reaches, and hashes as a fingerprint does" (seed: u64) {
  var rng = random.new(seed), schema = Schema.new()
  style = text_samples.any_style(edit rng)
  definitions = text_samples.edit_at_random(edit rng, edit schema, style)
  var twin = copy schema
  for name in style.names {
    text = schema.type_text(name) catch problem {
      expect twin.fingerprint(name) fails _
      expect model.is_problem_of(definitions, name, problem)
      continue
    }

    _ = twin.fingerprint(name)
    expect schema.hashed_count() == twin.hashed_count()
    expect text == text_model.type_text(definitions, name)
  }
}
