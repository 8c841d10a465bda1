// A slow and plain version of the text form, written from the ticket's words. It shares no code
// with the real one.
import typeprint { Field, Type }
import ./model { Definitions }

pub const kind_words: List<Text> = [
  "boolean", "text", "unsigned", "signed", "float", "chars", "list", "optional", "array", "record",
  "choice",
]

const digits = "0123456789"
const letters = "abcdefghijklmnopqrstuvwxyzABCDEFGHIJKLMNOPQRSTUVWXYZ_"

fn is_bare(name: Str) -> Bool {
  name.size > 0
    and letters.has(name[0])
    and name.bytes.all(byte => letters.has(byte) or digits.has(byte))
}

fn in_quotes(name: Str) -> Text {
  var inside = name.replace("\\", "\\\\").replace("\"", "\\\"")
  for code in 0..128 {
    if code < 32 or code == 127 {
      inside = inside.replace("{Char(u8(code))}", "\\x{code.hex(2)}")
    }
  }

  "\"{inside}\""
}

fn type_name(name: Str) -> Text {
  if is_bare(name) and not kind_words.has(name) { name } else { in_quotes(name) }
}

fn written_fields(fields: [Field]) -> Text {
  fields
    .sorted_by(field => field.0[..])
    .map(
      ((name, inner)) => "{if is_bare(name) { name } else { in_quotes(name) }}: {written(inner)}"
    )
    .join(", ")
}

fn written(whole: Type) -> Text {
  match whole {
    :boolean => "boolean"
    :text => "text"
    :unsigned(width) => "unsigned({width})"
    :signed(width) => "signed({width})"
    :float(width) => "float({width})"
    :chars(width) => "chars({width})"
    :list(item) => "list({written(item)})"
    :optional(item) => "optional({written(item)})"
    :array(length, item) => "array({length}, {written(item)})"
    :record(fields) => "record({written_fields(fields)})"
    :choice(cases) => "choice({written_fields(cases)})"
    :named(name) => type_name(name)
  }
}

pub fn whole_text(definitions: Definitions) -> Text {
  definitions.keys()
    .sorted()
    .map(name => "{type_name(name)} = {written(definitions[name])}\n")
    .join("")
}

// The type mustn't reach a broken name.
pub fn type_text(definitions: Definitions, name: Str) -> Text {
  names = model.names_reached(definitions, name)
  reached = definitions.filter((other, _) => names.has(other))
  "check {type_name(name)} {model.fingerprints(reached)[name].hex(16)}\n{whole_text(reached)}"
}
