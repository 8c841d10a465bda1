// Rules that take several calls to state. Nothing calls these, and their claims are proved for
// every schema that the package's calls can make.
import ./listing
import ./typeprint { Schema, Type }

// Rule 3: defining or removing one type doesn't change the fingerprint of a type that can't reach
// it, and nothing is hashed to give that fingerprint again.
pub fn edit_spares_others(start: Schema, name: Str, edited: Str, replacement: Type?) -> Bool {
  claim if not start.reaches(name, edited) { result }

  var schema = copy start
  before = schema.fingerprint(name) catch _ { return true }
  proof typeprint.hashing_keeps_reach(schema, start, name, edited)
  count = schema.hashed_count()
  if replacement is some(definition) {
    schema.define(edited, definition) catch _ {}
  } else {
    _ = schema.remove(edited)
  }

  after = schema.fingerprint(name) catch _ { return false }
  after == before and schema.hashed_count() == count
}

// Part of rule 6: a type that has been given a fingerprint has no undefined name in its list.
pub fn fingerprint_lacks_nothing(start: Schema, name: Str, missing: Str) -> Bool {
  claim result

  var schema = copy start
  _ = schema.fingerprint(name) catch _ { return true }
  proof typeprint.hashed_reaches_only_defined(schema, missing)
  not schema.broken_names(name).has(:undefined(missing))
}

// The same goes for `fingerprints` and the whole schema's list.
pub fn fingerprints_lack_nothing(start: Schema, missing: Str) -> Bool {
  claim result

  var schema = copy start
  _ = schema.fingerprints() catch _ { return true }
  proof typeprint.hashed_reaches_only_defined(schema, missing)
  not schema.all_broken_names().has(:undefined(missing))
}

// Rule 11: a type keeps its fingerprint whatever text fills the gaps, and nothing is hashed to give
// that fingerprint again.
pub fn filling_spares_fingerprints(start: Schema, name: Str, text: Str) -> Bool {
  claim result

  var schema = copy start
  before = schema.fingerprint(name) catch _ { return true }
  count = schema.hashed_count()
  _ = schema.fill_gaps(text) catch _ {}
  after = schema.fingerprint(name) catch _ { return false }
  after == before and schema.hashed_count() == count
}

// Part of rule 11: once a text has filled the gaps, filling them from it again changes nothing, and
// can't return another answer.
pub fn second_filling_is_idle(start: Schema, text: Str) -> ProofOnly<Bool> {
  claim result

  var schema = copy start
  first = schema.fill_gaps(text) catch _ { return proof_only(true) }
  once = copy schema
  second = schema.fill_gaps(text) catch _ { return proof_only(identical(schema, once)) }
  proof listing.same_names_in_order(first.conflicts, second.conflicts)
  proof_only(identical(schema, once) and second == first)
}
