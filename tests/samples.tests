// Random schemas. They have few kinds and names, so that many of their parts are equal or nearly
// so.
import random { Rng }
import typeprint { Schema, Type }
import ./model { Definitions }

pub fn schema_of(definitions: Definitions) -> Schema {
  var schema = Schema.new()
  for name, whole in definitions { schema.define(name, whole) }
  schema
}

pub fn pick(edit rng: Rng, names: [Text]) -> Text { names[rng.below(names.size)] }

pub fn any_definitions(edit rng: Rng) -> Definitions {
  names = List.filled_by(1 + rng.below(4), number => "T{number}")
  variety = rng.float() * rng.float()
  Map.of(names, name => (name, any_compound(edit rng, names, variety, 1)))
}

// `variety` is the chance that a part is anything but a record of the fields a and b.
pub fn any_compound(edit rng: Rng, names: [Text], variety: F64, depth: Int) -> Type {
  a = any_part(edit rng, names, variety, depth)
  b = any_part(edit rng, names, variety, depth)
  if not rng.chance(variety) { return :record([("a", a), ("b", b)]) }

  match rng.below(7) {
    0 => :list(a)
    1 => :optional(a)
    2 => :array(u32(rng.below(2)), a)
    3 => :choice([("a", a), ("b", b)])
    4 => :record([("b", b)])
    5 => :record([("c", a), ("a", b)])
    else => :record([("é", a), ("a", b), ("", any_part(edit rng, names, variety, 0))])
  }
}

fn any_part(edit rng: Rng, names: [Text], variety: F64, depth: Int) -> Type {
  if depth > 0 and rng.chance(0.25) { return any_compound(edit rng, names, variety, depth - 1) }
  if not rng.chance(variety / 2.0) { return :named(pick(edit rng, names)) }

  width = u32(8 + rng.below(2))
  scalars: List<Type> = [
    :boolean,
    :text,
    :unsigned(width),
    :signed(width),
    :float(width),
    :chars(width),
  ]
  scalars[rng.below(scalars.size)]
}

// Adds a twin of each definition, named with the suffix, that has its structure but is written
// another way. A twin's references lead to originals, to twins, through aliases, or are unrolled.
pub fn with_twins(edit rng: Rng, originals: Definitions, suffix: Str) -> Definitions {
  var all = originals.map((name, whole) => (name, whole))
  for name, whole in originals {
    all.push(("{name}{suffix}", rewritten(edit rng, originals, whole, suffix, 2)))
    if rng.chance(0.5) {
      all.push(("{name}{suffix} alias", :named("{name}{suffix}")))
    } else {
      all.push(("{name}{suffix} alias", :named(name)))
    }
  }

  rng.shuffle(edit all)
  Map.of_pairs(all)
}

// `unrolls` is how many references deep it may go on unrolling.
fn rewritten(
  edit rng: Rng,
  originals: Definitions,
  whole: Type,
  suffix: Str,
  unrolls: Int,
) -> Type {
  match whole {
    :list(item) => :list(rewritten(edit rng, originals, item, suffix, unrolls))
    :optional(item) => :optional(rewritten(edit rng, originals, item, suffix, unrolls))
    :array(width, item) => :array(width, rewritten(edit rng, originals, item, suffix, unrolls))
    :record(fields) | :choice(fields) => {
      var twins = copy fields
      for edit twin in twins {
        twin.1 = rewritten(edit rng, originals, twin.1, suffix, unrolls)
      }

      rng.shuffle(edit twins)
      if whole is :record(_) { :record(twins) } else { :choice(twins) }
    }
    :named(name) => match rng.below(10) {
      0 if unrolls > 0 => rewritten(edit rng, originals, originals[name], suffix, unrolls - 1)
      1 | 2 => :named("{name}{suffix} alias")
      3 | 4 => whole
      else => :named("{name}{suffix}")
    }
    else => whole
  }
}

// Twins that have had one definition replaced, so that many parts differ only far away.
pub fn near_twins(edit rng: Rng) -> Definitions {
  var definitions = with_twins(edit rng, any_definitions(edit rng), "'")
  names = definitions.keys()
  definitions[pick(edit rng, names)] = any_compound(edit rng, names, 0.3, 1)
  definitions
}
