import random
import typeprint { Difference, Shape, Step }
import ./model { Model }
import ./samples

fn name_of(step: Step) -> Text {
  if step is :field(name) { name } else { "" }
}

fn is_shape_of(shape: Shape?, plain: Model, part: Int?) -> Bool {
  shape.map(found => (found.kind.tag, found.width))
    == part.map(at => (plain.parts[at].tag, plain.parts[at].width))
}

fn expect_shortest(found: Difference?, plain: Model, first: Int, second: Int) {
  expect (found is none) == plain.is_same(first, second)
  difference = found else return
  expected = plain.separation(first, second) else panic("parts that differ have a path")
  expect difference.path.map(step => name_of(step)) == expected.names
  expect is_shape_of(difference.left, plain, expected.left)
  expect is_shape_of(difference.right, plain, expected.right)
}

test "a path is the shortest that separates two types, whatever has been hashed" (seed: u64) {
  var rng = random.new(seed), plain = Model {}
  definitions = samples.near_twins(edit rng, samples.any_spelling(edit rng))
  var ours = samples.schema_of(definitions), theirs = samples.schema_of(definitions)
  names = definitions.keys()
  for _ in 0..rng.below(4) {
    _ = ours.fingerprint(samples.pick(edit rng, names))
    _ = theirs.fingerprint(samples.pick(edit rng, names))
  }

  roots = names.map(name => plain.add(definitions, :named(name)))
  for a, first in names {
    for b, second in names {
      expect_shortest(ours.difference(first, theirs, second), plain, roots[a], roots[b])
    }
  }
}
