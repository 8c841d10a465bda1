import random { Rng }
import typeprint { Difference, Schema, Shape, Type }
import ./model { Definitions, Model }
import ./samples { Spelling, Style }

fn is_shape_of(shape: Shape?, plain: Model, part: Int?) -> Bool {
  shape.map(found => (found.kind.tag, found.width))
    == part.map(at => (plain.parts[at].tag, plain.parts[at].width))
}

fn expect_shortest(found: Difference?, plain: Model, first: Int, second: Int) {
  expect (found is none) == plain.is_same(first, second)
  difference = found else return
  expected = plain.separation(first, second) else panic("parts that differ have a path")
  expect difference.path == expected.path
  expect is_shape_of(difference.left, plain, expected.left)
  expect is_shape_of(difference.right, plain, expected.right)
}

test "a path is the shortest that separates two types, whatever has been hashed" (seed: u64) {
  var rng = random.new(seed), plain = Model {}
  definitions = samples.near_twins(edit rng, samples.any_spelling(edit rng))
  var ours = samples.schema_of(definitions), theirs = samples.schema_of(definitions)
  names = definitions.keys()
  for _ in 0..rng.below(4) {
    _ = ours.fingerprint(samples.pick(edit rng, names))
    _ = theirs.fingerprint(samples.pick(edit rng, names))
  }

  roots = names.map(name => plain.add(definitions, :named(name)))
  for a, first in names {
    for b, second in names {
      expect_shortest(ours.difference(first, theirs, second), plain, roots[a], roots[b])
    }
  }
}

// A schema, and what it should hold.
type Partner { schema: Schema, definitions: Definitions }

// Each partner declares the types in its own order.
fn Partner.new(edit rng: Rng, definitions: Definitions) -> Partner {
  var pairs = definitions.map((name, whole) => (name, whole))
  if rng.chance(0.7) { rng.shuffle(edit pairs) }
  Partner { schema: samples.schema_of(Map.of_pairs(pairs)), definitions }
}

// Makes one edit, and then hashes some of the types, so that stale and current ones are mixed.
fn Partner.drift(edit self, edit rng: Rng, agreed: Definitions, spelling: Spelling) {
  style = Style { names: agreed.keys(), spelling, variety: 0.3 }
  name = samples.pick(edit rng, style.names)
  if rng.chance(0.15) {
    _ = @schema.remove(name)
    @definitions.swap_remove(name)
  } else {
    missing = style.names.first_where(other => not @definitions.has(other))
    (edited, whole) = match rng.below(10) {
      0 => (name, Type.named(samples.pick(edit rng, style.names)))
      1 => (name, style.any_scalar(edit rng))
      2 => (name, agreed[samples.pick(edit rng, style.names)])
      3 | 4 | 5 => (name, style.any_compound(edit rng, 1))
      else => (missing else name, agreed[missing else name])
    }

    @schema.define(edited, whole)
    @definitions[edited] = whole
  }

  for _ in 0..rng.below(6) {
    _ = @schema.fingerprint(samples.pick(edit rng, style.names)) catch _ {}
  }
}

// Returns the part that a name stands for in a model that holds both partners' types.
fn Partner.part(self, edit plain: Model, name: Str) -> Int { plain.add(@definitions, :named(name)) }

fn expect_agreement_with_model(ours: Partner, theirs: Partner, names: [Text]) {
  var plain = Model {}
  our_roots = names.map(name => ours.part(edit plain, name))
  plain.start_another_schema()
  their_roots = names.map(name => theirs.part(edit plain, name))
  for a, first in names {
    for b, second in names {
      expected = plain.separation(our_roots[a], their_roots[b])
      is_left_broken = plain.is_broken(expected?.left)
      is_right_broken = plain.is_broken(expected?.right)
      found = ours.schema.difference(first, theirs.schema, second) catch problem {
        // If both sides are broken at that place, either problem may be the one that's reported.
        expect (is_left_broken and model.is_problem_of(ours.definitions, first, problem))
          or (is_right_broken and model.is_problem_of(theirs.definitions, second, problem))
        continue
      }

      expect not is_left_broken and not is_right_broken
      expect_shortest(found, plain, our_roots[a], their_roots[b])
    }
  }
}

test "partners whose schemas drift apart get the shortest path after every edit" (seed: u64) {
  var rng = random.new(seed)
  spelling = samples.any_spelling(edit rng)
  agreed = samples.with_twins(edit rng, samples.any_definitions(edit rng, spelling), "'")
  var ours = Partner.new(edit rng, agreed), theirs = Partner.new(edit rng, agreed)
  if rng.chance(0.5) {
    expect ours.schema.fingerprints() == theirs.schema.fingerprints()
  }

  for _ in 0..10 {
    edit partner = if rng.chance(0.5) { ours } else { theirs }
    partner.drift(edit rng, agreed, spelling)
    expect_agreement_with_model(ours, theirs, agreed.keys())
  }
}

test "unrelated schemas that use the same names get the shortest path" (seed: u64) {
  var rng = random.new(seed)
  spelling = samples.any_spelling(edit rng)
  var ours = Partner.new(edit rng, samples.near_twins(edit rng, spelling))
  var theirs = Partner.new(edit rng, samples.near_twins(edit rng, spelling))
  expect_agreement_with_model(ours, theirs, ours.definitions.keys())
  _ = ours.schema.fingerprints()
  _ = theirs.schema.fingerprints()
  expect_agreement_with_model(ours, theirs, ours.definitions.keys())
}
