import random
import typeprint { Fingerprint, Schema }
import ./model { Definitions }
import ./samples { Style }
import ./text_samples

const names: List<Text> = ["A", "B", "C", "D", "E", "F"]

// Returns a type's fingerprint, having checked it, or the reason that there's none, with the model.
fn checked(edit schema: Schema, definitions: Definitions, name: Str) -> Fingerprint? {
  reached = model.names_reached(definitions, name)
  found = schema.fingerprint(name) catch problem {
    expect model.is_problem_of(definitions, name, problem)
    return none
  }

  expect reached.all(
    other => definitions.has(other) and not model.is_alias_loop(definitions, other)
  )
  expect found.value
    == model.fingerprints(definitions.filter((other, _) => reached.has(other)))[name]
  found
}

test "after any edits, fingerprints are right, and only what reaches an edit changes" (seed: u64) {
  var rng = random.new(seed), schema = Schema.new(), definitions = Definitions()
  spelling = samples.any_spelling(edit rng)

  // These are the fingerprints that have been seen since the last edit that each type reaches.
  var untouched = Map<Text, Fingerprint>()
  for _ in 0..40 {
    edited = samples.pick(edit rng, names)
    untouched.retain((name, _) => not model.names_reached(definitions, name).has(edited))

    // Using only the first few names leaves some types that can't reach the others.
    style = Style { names: names[..1 + rng.below(names.size)], spelling, variety: 0.2 }
    if style.any_edit(edit rng, alias_chance: 0.1, compound_chance: 7.0 / 9.0) is some(whole) {
      schema.define(edited, whole)
      definitions[edited] = whole
    } else {
      expect schema.remove(edited) == (definitions.swap_remove(edited) is not none)
    }

    count = schema.hashed_count()
    for name, before in untouched { expect schema.fingerprint(name) == before }
    expect schema.hashed_count() == count

    // Asking for only some leaves a mix of stale and current types for the next edit.
    for _ in 0..rng.below(3) {
      name = samples.pick(edit rng, names)
      if checked(edit schema, definitions, name) is none { continue }

      hashed = schema.hashed_count()
      for other in model.names_reached(definitions, name) {
        untouched[other] = schema.fingerprint(other)
      }

      expect schema.hashed_count() == hashed
    }
  }
}

test "an edit rehashes each type that reaches it once" (seed: u64) {
  var rng = random.new(seed)
  var definitions = samples.near_twins(edit rng, samples.any_spelling(edit rng))
  var schema = samples.schema_of(definitions)
  _ = schema.fingerprints()
  expect schema.hashed_count() == definitions.size

  edited = samples.pick(edit rng, definitions.keys())
  definitions[edited] = :optional(definitions[edited])
  schema.define(edited, definitions[edited])

  var fresh = samples.schema_of(definitions)
  expect schema.fingerprints() == fresh.fingerprints()
  reaching = definitions.count((name, _) => model.names_reached(definitions, name).has(edited))
  expect schema.hashed_count() == definitions.size + reaching
}

test "a copy keeps the hashes, and an edit to it leaves the original alone" {
  var airline = text_samples.airline()
  _ = airline.fingerprints()
  var edited = copy airline
  expect edited.hashed_count() == 4

  edited.define("Cents", :unsigned(64))
  expect "{edited.fingerprints()["Fare"]}" == "0ec59d7e8ae7e594" and edited.hashed_count() == 7
  expect "{airline.fingerprints()["Fare"]}" == "4caa9182382a6e62" and airline.hashed_count() == 4
  found = airline.difference("Fare", edited, "Fare") else panic("they differ")
  expect "{found}" == "amount: unsigned(32) versus unsigned(64)"
}
