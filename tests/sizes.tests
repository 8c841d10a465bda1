// Rules 1 and 2 on schemas that are wider, deeper or taller than the random samples are.
import random
import typeprint { Field, Schema, Type }
import ./model { Definitions }
import ./samples { Spelling }

// Every record gets `extra` fields, and has each of its own put inside `depth` lists. Types that
// had the same structure still do, and types that differed still differ.
data Growth { extra: List<Field> = [], depth: Int = 0 }

fn Growth.of_type(self, whole: Type) -> Type {
  match whole {
    :list(item) => :list(@of_type(item))
    :optional(item) => :optional(@of_type(item))
    :array(width, item) => :array(width, @of_type(item))
    :choice(cases) => :choice(cases.map(((name, inner)) => (name, @of_type(inner))))
    :record(fields) => :record(@extra + fields.map(((name, inner)) => (name, @buried(inner))))
    else => whole
  }
}

fn Growth.buried(self, inner: Type) -> Type {
  var outer = @of_type(inner)
  for _ in 0..@depth { outer = :list(take outer) }
  outer
}

fn Growth.of_all(self, definitions: Definitions) -> Definitions {
  Map.of_pairs(definitions.map((name, whole) => (name, @of_type(whole))))
}

// The extra fields' names come before a and b.
fn widening(count: Int, filler: Type) -> Growth {
  Growth { extra: List.filled_by(count, at => ("{at}", filler)) }
}

fn expect_same_agreements(definitions: Definitions, growth: Growth) {
  var small = samples.schema_of(definitions), large = samples.schema_of(growth.of_all(definitions))
  (before, after) = (small.fingerprints(), large.fingerprints())
  for first, _ in definitions {
    for second, _ in definitions {
      expect (after[first] == after[second]) == (before[first] == before[second])
    }
  }
}

const plain_spelling = Spelling { widths: [0, 1] }

test "types agree or differ just the same when their records are wide" (seed: u64) {
  var rng = random.new(seed)
  definitions = samples.near_twins(edit rng, plain_spelling)
  filler: Type = if rng.chance(0.5) { :text } else { :named("T0") }
  expect_same_agreements(definitions, widening(rng.below(1 << rng.below(10)), filler))
}

test "types agree or differ just the same when their parts are far apart" (seed: u64) {
  var rng = random.new(seed)
  definitions = samples.near_twins(edit rng, plain_spelling)
  expect_same_agreements(definitions, Growth { depth: rng.below(1 << rng.below(9)) })
}

test "a cycle of wide records is in the standard order" {
  // The links a and b are numbered 3 and 4, or 255 and 256.
  var rng = random.new(u64(each(0..8)))
  growth = widening(each(3, 255), :named("T0"))
  definitions = growth.of_all(samples.near_twins(edit rng, plain_spelling))
  var schema = samples.schema_of(definitions)
  for name, expected in model.fingerprints(definitions) {
    expect schema.fingerprint(name).value == expected
  }
}

fn level(below: Int, first: Str, second: Str) -> Type {
  :record([("below", :named("Level {below}")), ("x", :named(first)), ("y", :named(second))])
}

test "a loop is recognized at every level of a tall stack of cycles" {
  var schema = Schema.new()
  schema.define("Level 0", :text)
  for at in 1..300 {
    schema.define("Level {at}", level(at - 1, "Level {at}", "Level {at}"))
    schema.define("Loop", level(at - 1, "Level {at}", "Loop"))
    expect schema.fingerprint("Loop") == schema.fingerprint("Level {at}")
  }
}
