// Random schemas. They have few kinds and names, so that many of their parts are equal or nearly
// so.
import random { Rng }
import typeprint { Field, Schema, Type }
import ./model { Definitions }

pub fn schema_of(definitions: Definitions) -> Schema {
  var schema = Schema.new()
  for name, whole in definitions { schema.define(name, whole) }
  schema
}

pub fn pick(edit rng: Rng, names: [Text]) -> Text { names[rng.below(names.size)] }

// The few widths and field names that one sample uses. They may be of any size, and are hard to
// tell apart, since the widths differ in one bit and the names in one place.
pub data Spelling { widths: [u32; 2], prefix: Text = "", suffix: Text = "" }

pub fn any_spelling(edit rng: Rng) -> Spelling {
  if rng.chance(0.3) { return Spelling { widths: [0, 1] } }
  width = u32.wrap(rng.next())
  widths = [width, width ^ (1 << rng.below(32))]
  Spelling { widths, prefix: any_padding(edit rng), suffix: any_padding(edit rng) }
}

fn any_padding(edit rng: Rng) -> Text {
  pick(edit rng, ["x", "X.", " ", "\0", "*", "ß"]).repeat(rng.below(1 << rng.below(10)))
}

// `variety` is the chance that a part is anything but a record of the fields a and b.
pub data Style { names: List<Text>, spelling: Spelling, variety: F64 }

pub fn any_definitions(edit rng: Rng, spelling: Spelling) -> Definitions {
  names = List.filled_by(1 + rng.below(4), number => "T{number}")
  style = Style { names, spelling, variety: rng.float() * rng.float() }
  Map.of(style.names, name => (name, style.any_compound(edit rng, 1)))
}

pub fn Style.any_compound(self, edit rng: Rng, depth: Int) -> Type {
  a = @any_part(edit rng, depth)
  b = @any_part(edit rng, depth)
  if not rng.chance(@variety) { return :record(@fields([("a", a), ("b", b)])) }

  match rng.below(8) {
    0 => :list(a)
    1 => :optional(a)
    2 => :array(@spelling.widths[rng.below(2)], a)
    3 => :choice(@fields([("a", a), ("b", b)]))
    4 => :record(@fields([("b", b)]))
    5 => :record(@fields([("c", a), ("a", b)]))
    6 => if rng.chance(0.5) { :record([]) } else { :choice([]) }
    else => :record(@fields([("é", a), ("a", b), ("", @any_part(edit rng, 0))]))
  }
}

fn Style.fields(self, fields: [Field]) -> List<Field> {
  fields.map(((name, inner)) => ("{@spelling.prefix}{name}{@spelling.suffix}", inner))
}

fn Style.any_part(self, edit rng: Rng, depth: Int) -> Type {
  if depth > 0 and rng.chance(0.25) { return @any_compound(edit rng, depth - 1) }
  if not rng.chance(@variety / 2.0) { return :named(pick(edit rng, @names)) }
  @any_scalar(edit rng)
}

pub fn Style.any_scalar(self, edit rng: Rng) -> Type {
  width = @spelling.widths[rng.below(2)]
  scalars: List<Type> = [
    :boolean,
    :text,
    :unsigned(width),
    :signed(width),
    :float(width),
    :chars(width),
  ]
  scalars[rng.below(scalars.size)]
}

// Returns a new definition, or none for a removal. What isn't an alias is a compound by the second
// chance, and is otherwise as likely to be a scalar as a removal.
pub fn Style.any_edit(self, edit rng: Rng, alias_chance: F64, compound_chance: F64) -> Type? {
  if rng.chance(alias_chance) { return :named(pick(edit rng, @names)) }
  if rng.chance(compound_chance) { return @any_compound(edit rng, 1) }
  if rng.chance(0.5) { @any_scalar(edit rng) } else { none }
}

// Adds a twin of each definition, named with the suffix, that has its structure but is written
// another way. A twin's references lead to originals, to twins, through aliases, or are unrolled.
pub fn with_twins(edit rng: Rng, originals: Definitions, suffix: Str) -> Definitions {
  var all = originals.map((name, whole) => (name, whole))
  for name, whole in originals {
    all.push(("{name}{suffix}", rewritten(edit rng, originals, whole, suffix, 2)))
    if rng.chance(0.5) {
      all.push(("{name}{suffix} alias", :named("{name}{suffix}")))
    } else {
      all.push(("{name}{suffix} alias", :named(name)))
    }
  }

  rng.shuffle(edit all)
  Map.of_pairs(all)
}

// `unrolls` is how many references deep it may go on unrolling.
fn rewritten(
  edit rng: Rng,
  originals: Definitions,
  whole: Type,
  suffix: Str,
  unrolls: Int,
) -> Type {
  match whole {
    :list(item) => :list(rewritten(edit rng, originals, item, suffix, unrolls))
    :optional(item) => :optional(rewritten(edit rng, originals, item, suffix, unrolls))
    :array(width, item) => :array(width, rewritten(edit rng, originals, item, suffix, unrolls))
    :record(fields) | :choice(fields) => {
      var twins = copy fields
      for edit twin in twins {
        twin.1 = rewritten(edit rng, originals, twin.1, suffix, unrolls)
      }

      rng.shuffle(edit twins)
      if whole is :record(_) { :record(twins) } else { :choice(twins) }
    }
    :named(name) => match rng.below(10) {
      0 if unrolls > 0 => rewritten(edit rng, originals, originals[name], suffix, unrolls - 1)
      1 | 2 => :named("{name}{suffix} alias")
      3 | 4 => whole
      else => :named("{name}{suffix}")
    }
    else => whole
  }
}

// Twins that have had one definition replaced, so that many parts differ only far away.
pub fn near_twins(edit rng: Rng, spelling: Spelling) -> Definitions {
  var definitions = with_twins(edit rng, any_definitions(edit rng, spelling), "'")
  style = Style { names: definitions.keys(), spelling, variety: 0.3 }
  definitions[pick(edit rng, style.names)] = style.any_compound(edit rng, 1)
  definitions
}
