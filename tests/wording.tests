// Rule 15, on the words for paths, differences and failures, whose names come from outsiders.
import typeprint { Difference, DuplicateField, Schema }

fn difference_of(ours: Str, theirs: Str) -> Difference {
  var schema = Schema.new()
  _ = schema.read_text("Ours = {ours}\nTheirs = {theirs}")
  schema.difference("Ours", schema, "Theirs") else panic("they differ")
}

test "a field's name can't forge a line, and is still handed over as it is" {
  found = difference_of("record()", `record("x\x0aFare: agreed\x1b[2J": text)`)
  expect "{found}" == `"x\x0aFare: agreed\x1b[2J": no such field versus text`
  expect found.path == [:field("x\nFare: agreed\u{1b}[2J")]
}

// Compares a type that has `text` in place of the @ with one that has `boolean` there.
fn printed(pattern: Str) -> Text {
  "{difference_of(pattern.replace("@", "text"), pattern.replace("@", "boolean"))}"
}

test printed {
  `record("a.b": @, a: record(b: text))`             => `"a.b": text versus boolean`
  `record("a.b": text, a: record(b: @))`             => `a.b: text versus boolean`
  `record("02 legs": list(record("": optional(@))))` => `"02 legs"[].""?: text versus boolean`
  `record(text: @)`                                  => `text: text versus boolean`
}

test "a failure spells its name, and still holds it as it is" {
  var schema = Schema.new()
  _ = schema.read_text(`B = "x\x0ay"` + "\n" + `"text" = "text"`)
  expect schema.fingerprint("B") fails :undefined("x\ny")
  expect ("{schema.fingerprint("B")}" catch e { "{e}" }) == `the type "x\x0ay" isn't defined`
  expect schema.broken_names("B").map(entry => "{entry}") == [`the type "x\x0ay" isn't defined`]
  expect ("{schema.fingerprint("text")}" catch e { "{e}" })
    == `the type "text" is only an alias for itself`

  expect schema.define("C", :record([("a b", :text), ("a b", :text)])) fails DuplicateField {
    name: "a b",
  }

  expect "{DuplicateField { name: "a b" }}" == `two fields are named "a b"`
}
