// Rule 13, on the words for paths, differences and failures, whose names come from outsiders.
import random
import typeprint { Difference, DuplicateField, Schema, Shape, Step }
import ./refusals
import ./text_model
import ./text_samples

fn difference_of(ours: Str, theirs: Str) -> Difference {
  var schema = Schema.new()
  _ = schema.read_text("Ours = {ours}\nTheirs = {theirs}")
  schema.difference("Ours", schema, "Theirs") else panic("they differ")
}

test "a field's name can't forge a line, and is still handed over as it is" {
  found = difference_of("record()", `record("x\x0aFare: agreed\x1b[2J": text)`)
  expect "{found}" == `"x\x0aFare: agreed\x1b[2J": no such field versus text`
  expect found.path == [:field("x\nFare: agreed\u{1b}[2J")]
}

test "only ASCII's control characters are escaped" {
  name = "a\u{9b}\u{2028}"
  found = difference_of("record()", "record(\"{name}\": text)")
  expect "{found}" == "\"{name}\": no such field versus text"
}

// Compares a type that has `text` in place of the @ with one that has `boolean` there.
fn printed(pattern: Str) -> Text {
  "{difference_of(pattern.replace("@", "text"), pattern.replace("@", "boolean"))}"
}

test printed {
  `record("a.b": @, a: record(b: text))`             => `"a.b": text versus boolean`
  `record("a.b": text, a: record(b: @))`             => `a.b: text versus boolean`
  `record("02 legs": list(record("": optional(@))))` => `"02 legs"[].""?: text versus boolean`
  `record(text: @)`                                  => `text: text versus boolean`
}

test "a failure spells its name, and still holds it as it is" {
  var schema = Schema.new()
  _ = schema.read_text(`B = "x\x0ay"` + "\n" + `"text" = "text"`)
  expect schema.fingerprint("B") fails :undefined("x\ny")
  expect ("{schema.fingerprint("B")}" catch e { "{e}" }) == `the type "x\x0ay" isn't defined`
  expect schema.broken_names("B").map(entry => "{entry}") == [`the type "x\x0ay" isn't defined`]
  expect ("{schema.fingerprint("text")}" catch e { "{e}" })
    == `the type "text" is only an alias for itself`

  expect schema.define("C", :record([("a b", :text), ("a b", :text)])) fails DuplicateField {
    name: "a b",
  }

  expect "{DuplicateField { name: "a b" }}" == `two fields are named "a b"`
}

fn is_printable(words: Str) -> Bool { words.bytes.all(byte => byte >= 32 and byte != 127) }

// No two paths print the same, since each can be read back from its text.
fn expect_path_reads_back(path: [Step], left: Shape?, right: Shape?) {
  found = Difference { path, left, right }
  expect text_model.path_of(found.path_text()) == found.path
  expect "{found}".starts_with(found.path_text()) and is_printable("{found}")
}

test "any path reads back from its text" (path: List<Step>, left: Shape?, right: Shape?) {
  expect_path_reads_back(path, left, right)
}

test "so does one whose names look like other steps" {
  names: List<Text> = ["", "a", "a.a", ".", "?", "[]", "a[]", "\"a\"", "\\", "\n", "\\x0a", "0"]
  steps: List<Step> = names.map(name => Step.field(name)) + [:item, :content]
  for first in steps {
    for second in steps {
      for third in steps { expect_path_reads_back([first, second, third], none, none) }
    }
  }
}

// The words of each kind of failure that has a type's name.
fn words_about_type(name: Str) -> List<Text> {
  var schema = Schema.new()
  undefined = "{schema.fingerprint(name)}" catch problem { "{problem}" }
  schema.define(name, :named(name))
  looped = "{schema.fingerprint(name)}" catch problem { "{problem}" }

  spelled = text_model.type_name(name)
  check = "check {spelled} 406a202b87a1b639\n"
  texts: List<Text> = [
    check,
    check + "{spelled} = {spelled}",
    check + "{spelled} = boolean",
    check + "{spelled} = text",
    "{spelled} = text\n{spelled} = text",
  ]

  // Filling gaps has every fault of ordinary reading too.
  texts.map(text => "{refusals.caught(edit schema, :fill_gaps, text)}") + [undefined, looped]
}

// The same for a field's name, along with a difference.
fn words_about_field(name: Str) -> List<Text> {
  var schema = Schema.new(), repeated = ""
  schema.define("A", :choice([(name, :text), (name, :text)])) catch e { repeated = "{e}" }
  field = "{text_model.field_name(name)}: text"
  found = difference_of("list(record())", "list(record({field}))")
  refusal = refusals.caught(edit schema, :fill_gaps, "A = record({field}, {field})")
  [repeated, "{refusal}", "{found}"]
}

fn expect_spelled_as_in_a_text(name: Str) {
  (as_type, as_field) = (text_model.type_name(name), text_model.field_name(name))
  expect words_about_type(name) == words_about_type("N").map(words => words.replace("N", as_type))
  expect words_about_field(name)
    == words_about_field("N").map(words => words.replace("N", as_field))
  expect (words_about_type(name) + words_about_field(name)).all(words => is_printable(words))
}

test "all words spell a name as a text does" (name: Text, seed: u64) {
  var rng = random.new(seed)
  expect_spelled_as_in_a_text(name)
  expect_spelled_as_in_a_text(text_samples.any_name(edit rng))
}

test "so they do for each ASCII character" {
  for code in 0..128 { expect_spelled_as_in_a_text("a{Char(u8(code))}") }
}
