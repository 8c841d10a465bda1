// Schemas and texts for the tests of the text form.
import random { Rng }
import typeprint { Schema, Type }
import ./model { Definitions }
import ./samples { Style }
import ./text_model

pub fn airline() -> Schema {
  var schema = Schema.new()
  schema.define("Rule", :record([("fares", :list(:named("Fare"))), ("carrier", :chars(2))]))
  schema.define("Fare", :record([("rules", :list(:named("Rule"))), ("amount", :named("Cents"))]))
  schema.define("Cents", :unsigned(32))
  schema.define("Route", :array(2, :chars(3)))
  schema
}

pub fn schema_from_text(text: Str) -> Schema {
  var schema = Schema.new()
  _ = schema.read_text(text)
  schema
}

pub fn odd_names() -> Schema {
  var schema = Schema.new()
  schema.define("text", :chars(3))
  schema.define("check", :choice([
    ("text", :named("text")),
    ("02 amount", :signed(64)),
    ("", :record([])),
    ("é", :optional(:named("check"))),
    ("a\"b\\c\n#", :boolean),
  ]))
  schema
}

pub const odd_text: Text = [
  `check check 07ae561e38a7aa77`,
  `check = choice("": record(), "02 amount": signed(64), "a\"b\\c\x0a#": boolean, text: "text", "é": optional(check))`,
  `"text" = chars(3)`,
  "",
].join("\n")

// Words of the form, names that look like its other pieces, and any ASCII character.
pub fn any_name(edit rng: Rng) -> Text {
  if rng.chance(0.2) { return samples.pick(edit rng, text_model.kind_words) }
  pieces: List<Text> = ["check", "named", "a", "B", "_", "0", "é", "𝄞", "\"", "\\", "\\x0a", "#"]
  List
    .filled_by(rng.below(4), _ => {
      if rng.chance(0.2) { "{Char(u8(rng.below(128)))}" } else { samples.pick(edit rng, pieces) }
    })
    .join("")
}

pub fn any_style(edit rng: Rng) -> Style {
  names = Set.of(List.filled_by(1 + rng.below(5), _ => any_name(edit rng))).keys()
  var spelling = samples.any_spelling(edit rng)
  spelling.prefix = if rng.chance(0.5) { "" } else { any_name(edit rng) }
  spelling.suffix = if rng.chance(0.5) { "" } else { any_name(edit rng) }
  Style { names, spelling, variety: rng.float() }
}

pub fn any_type(edit rng: Rng, style: Style) -> Type {
  match rng.below(8) {
    0 => :named(samples.pick(edit rng, style.names))
    1 => style.any_scalar(edit rng)
    2 => :choice([(any_name(edit rng), style.any_compound(edit rng, 1))])
    else => style.any_compound(edit rng, 2)
  }
}

// Makes edits and asks for fingerprints, and returns the definitions that are left. Some names may
// be broken.
pub fn edit_at_random(edit rng: Rng, edit schema: Schema, style: Style) -> Definitions {
  var definitions = Definitions()
  for _ in 0..rng.below(20) {
    name = samples.pick(edit rng, style.names)
    if rng.chance(0.15) {
      _ = schema.remove(name)
      _ = definitions.swap_remove(name)
    } else {
      definitions[name] = any_type(edit rng, style)
      schema.define(name, definitions[name])
    }

    if rng.chance(0.3) {
      _ = schema.fingerprint(samples.pick(edit rng, style.names)) catch _ {}
    }
  }

  definitions
}

// Writes all of these definitions in any order, with a check of some of the types.
pub fn checked_text(edit rng: Rng, definitions: Definitions, check_chance: F64) -> Text {
  var schema = samples.schema_of(definitions)
  var lines = schema.whole_text().lines().map(line => "{line}")
  for name, _ in definitions {
    text = schema.type_text(name) catch _ { continue }
    if rng.chance(check_chance) { lines.push(text.cut('\n').0) }
  }

  rng.shuffle(edit lines)
  lines.join("\n")
}

// The same for the definitions that random edits leave.
pub fn any_text(edit rng: Rng, style: Style, check_chance: F64 = 0.5) -> Text {
  var schema = Schema.new()
  checked_text(edit rng, edit_at_random(edit rng, edit schema, style), check_chance)
}
