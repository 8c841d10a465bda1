import random
import ./model { Model }
import ./samples

test "order, aliases and unrolling never change a fingerprint" (seed: u64) {
  var rng = random.new(seed)
  for _ in 0..10 {
    originals = samples.any_definitions(edit rng, samples.any_spelling(edit rng))
    twice = samples.with_twins(edit rng, samples.with_twins(edit rng, originals, "'"), "+")
    var plain = samples.schema_of(originals), disguised = samples.schema_of(twice)
    for name, found in disguised.fingerprints() { expect found == plain.fingerprint(name[..2]) }
  }
}

test "two types share a fingerprint exactly when they have the same structure" (seed: u64) {
  var rng = random.new(seed), plain = Model {}
  definitions = samples.near_twins(edit rng, samples.any_spelling(edit rng))
  var schema = samples.schema_of(definitions)
  all = schema.fingerprints().map((name, found) => (found, plain.add(definitions, :named(name))))
  for (first, a) in all {
    for (second, b) in all { expect (first == second) == plain.is_same(a, b) }
  }
}

test "fingerprints are the ones that the format describes" (seed: u64) {
  var rng = random.new(seed)
  for _ in 0..5 {
    definitions = samples.near_twins(edit rng, samples.any_spelling(edit rng))
    var schema = samples.schema_of(definitions)
    for name, expected in model.fingerprints(definitions) {
      expect schema.fingerprint(name).value == expected
    }
  }
}
