// Takes a text's definitions into a schema's, and lists the names on which the two disagree.
import ./definitions { Definitions }
import ./listing

// Which of their definitions are taken. A gap is a name that we don't define.
pub type Scope = all | just_gaps

pub fn take_in(edit ours: Definitions, theirs: Definitions, scope: Scope) {
  proved require ours.is_sound() and theirs.is_sound()
  claim ours.is_sound() and has_taken_in(ours, old ours, theirs, scope)
  claim if has_nothing_new(old ours, theirs, scope) { identical(ours, old ours) }
  claim every name: Text { ours.keeps_hash_if_unchanged(old ours, name) }
  claim if scope is :just_gaps { ours.has_same_hashes(old ours) }

  for id, entry in theirs.entries {
    invariant ours.is_sound() and every name: Text {
      is_done = theirs.ids.get(name) is some(at) and at < id
      if is_done and is_taken(old ours, theirs, scope, name) {
        ours.is_defined_as_in(theirs, name)
      } else {
        ours.is_defined_as_in(old ours, name)
      }
    }

    invariant if has_nothing_new(old ours, theirs, scope) { identical(ours, old ours) }
    invariant every name: Text { ours.keeps_hash_if_unchanged(old ours, name) }
    invariant if scope is :just_gaps { ours.has_same_hashes(old ours) }

    if scope is :just_gaps and ours.defines(entry.name) { continue }
    flat = theirs.flattened(u32(id)) else continue
    spec before = ours
    ours.define(entry.name, flat)
    prove every name: Text { ours.keeps_hash_if_unchanged(old ours, name) } by {
      definitions.one_more_edit(ours, before, old ours, entry.name, name)
    }

    prove if scope is :just_gaps { ours.has_same_hashes(before) } by {
      definitions.nothing_hashed_reaches(before, entry.name)
    }
  }
}

// Lists the names that both define, and that taking in all of theirs would edit, in the order of
// their bytes.
pub fn conflicts(ours: Definitions, theirs: Definitions) -> List<Text> {
  proved require ours.is_sound() and theirs.is_sound()
  claim are_conflicts(result, ours, theirs)

  var names = List<Text>()
  for id, entry in theirs.entries {
    invariant every name: Text {
      is_done = theirs.ids.get(name) is some(at) and at < id
      names.has(name) == (is_done and is_conflict(ours, theirs, name))
    }

    invariant every second in 0..names.size {
      every first in 0..second { names[first] != names[second] }
    }

    if not ours.defines(entry.name) { continue }
    flat = theirs.flattened(u32(id)) else continue
    if not ours.is_defined_as(ours.ids[entry.name], flat) { names.push(entry.name) }
  }

  names.sort()
  names
}

// The rest of this file is for claims.

spec fn is_taken(ours: Definitions, theirs: Definitions, scope: Scope, name: Str) -> Bool {
  theirs.body_of(name) is not none and (scope is :all or ours.body_of(name) is none)
}

// Each name that's taken now has their definition, and every other name is as it was.
pub spec fn has_taken_in(
  now: Definitions,
  before: Definitions,
  theirs: Definitions,
  scope: Scope,
) -> Bool {
  every name: Text {
    if is_taken(before, theirs, scope, name) {
      now.is_defined_as_in(theirs, name)
    } else {
      now.is_defined_as_in(before, name)
    }
  }
}

// Each name that would be taken has their definition already.
pub spec fn has_nothing_new(ours: Definitions, theirs: Definitions, scope: Scope) -> Bool {
  every name: Text {
    if is_taken(ours, theirs, scope, name) { ours.is_defined_as_in(theirs, name) }
  }
}

pub spec fn is_conflict(ours: Definitions, theirs: Definitions, name: Str) -> Bool {
  ours.body_of(name) is not none
    and theirs.body_of(name) is not none
    and not ours.is_defined_as_in(theirs, name)
}

pub spec fn are_conflicts(listed: [Text], ours: Definitions, theirs: Definitions) -> Bool {
  listing.are_in_order(listed)
    and every name: Text { listed.has(name) == is_conflict(ours, theirs, name) }
}
