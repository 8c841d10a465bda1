// Eight-byte fingerprints for message definitions, which may refer to one another in circles.
//
// A fingerprint depends only on a type's structure: its kinds, widths and field names, as far as it
// reaches. The names of types, aliases, the order of declarations and unrolling don't enter into
// it.

pub module

import ./body
import ./broken
import ./definitions { Definitions }
import ./difference
import ./filling
import ./fingerprint
import ./listing
import ./merging
import ./parsing
import ./paths
import ./reading { Contents }
import ./refresh { Refresher }
import ./refusal
import ./types
import ./writing

pub type Type = types.Type
pub type Field = types.Field
pub type Fingerprint = fingerprint.Fingerprint
pub type Difference = difference.Difference
pub type Step = difference.Step
pub type Shape = types.Shape
pub type Kind = types.Kind
pub type DuplicateField = types.DuplicateField
pub type Unresolved = types.Unresolved
pub type Refusal = refusal.Refusal
pub type Fault = refusal.Fault
pub type Filled = filling.Filled

// A set of named definitions, which remembers what it has hashed.
pub type Schema { definitions: Definitions, refresher: Refresher }
  claim @definitions.is_sound() and @refresher.is_idle()

pub fn Schema.new() -> Schema {
  Schema { definitions: Definitions.new(), refresher: Refresher.new() }
}

// Adds a definition, or replaces the one with this name. It may refer to names that aren't defined
// yet. Nothing is hashed until a fingerprint is asked for. Repeating a definition isn't an edit, so
// a caller can define everything again when a file changes.
pub fn Schema.define(edit self, name: Str, definition: Type) fails DuplicateField {
  claim if fails { identical(self, old self) }
  claim if body.has_distinct_names(definition) { succeeds }
  claim @hashed_count() == (old self).hashed_count()

  // The name now stands for this definition. Unless it did already, that counts as an edit.
  claim if succeeds {
    flat = body.flatten(definition)
    @definitions.has_definition(name, flat)
      and if (old @definitions).has_definition(name, flat) {
        identical(self, old self)
      } else {
        @definitions.is_after_edit(old @definitions, name)
      }
  }

  @definitions.define(name, body.flatten(definition))
}

// Returns false if there was no such definition. The types that reach it have no fingerprint until
// it's defined again.
pub fn Schema.remove(edit self, name: Str) -> Bool {
  claim result == ((old @definitions).body_of(name) is not none)
    and @definitions.body_of(name) is none
  claim if result {
    @definitions.is_after_edit(old @definitions, name)
  } else {
    identical(self, old self)
  }

  claim @hashed_count() == (old self).hashed_count()

  @definitions.remove(name)
}

// How many times a definition has been hashed so far, which shows what an edit has cost.
pub fn Schema.hashed_count(self) -> Int { @refresher.hashed_count }

// Hashes whatever the type reaches that isn't up to date. It fails only if this type reaches a name
// that doesn't stand for anything, whatever state the rest of the schema is in.
pub fn Schema.fingerprint(edit self, name: Str) -> Fingerprint fails Unresolved {
  claim @only_hashes_stale(old self)
  claim if succeeds { @remembers(name, result) } else { @definitions.known(name) is none }
  claim if (old @definitions).known(name) is not none { identical(self, old self) }

  @refresher.fingerprint(edit @definitions, @definitions.id(name))
}

// Returns the fingerprint of every definition, or fails if any of them has none.
pub fn Schema.fingerprints(edit self) -> Map<Text, Fingerprint> fails Unresolved {
  claim @only_hashes_stale(old self)
  claim if succeeds {
    every name: Text {
      if result.get(name) is some(found) {
        @remembers(name, found)
      } else {
        @definitions.body_of(name) is none
      }
    }
  }

  var all = Map<Text, Fingerprint>()
  all.reserve(@definitions.ids.size)
  for id in 0..@definitions.entries.size {
    invariant @only_hashes_stale(old self)
    invariant every name, found in all { @remembers(name, found) }
    invariant every entry in @definitions.entries[..id] {
      entry.body is none or all.has(entry.name)
    }

    if @definitions.entries[id].body is none { continue }
    found = @refresher.fingerprint(edit @definitions, u32(id))
    all[@definitions.entries[id].name] = found
  }

  all
}

// Lists each name that the type reaches and that's undefined or on an alias loop, in the order of
// the names' bytes. An undefined name reaches just itself. The type has a fingerprint exactly when
// the list is empty. Each call searches all that the type reaches, so mend all that's listed before
// asking again.
pub fn Schema.broken_names(self, name: Str) -> List<Unresolved> {
  claim every problem: Unresolved {
    result.has(problem) == broken.is_problem_of(@definitions, name, problem)
  }

  claim listing.are_in_order(broken.names_in(result))

  broken.of_type(@definitions, name)
}

// The same for all that any definition reaches. It's empty exactly when `fingerprints` succeeds.
pub fn Schema.all_broken_names(self) -> List<Unresolved> {
  claim every problem: Unresolved {
    result.has(problem) == broken.is_problem_of_any(@definitions, problem)
  }

  claim listing.are_in_order(broken.names_in(result))

  broken.of_schema(@definitions)
}

// Returns the shortest path that separates a type here from one in `other`, which may be this same
// schema, or none if they have the same structure. Of equally short paths it picks the first by the
// bytes of its field names. It fails if it meets a broken name before it finds a difference.
//
// It hashes nothing, but is quicker after a fingerprint, since it then skips the types that agree.
pub fn Schema.difference(self, name: Str, other: Schema, other_name: Str) -> Difference?
    fails Unresolved {
  spec types = difference.Types {
    ours: @definitions,
    left: paths.place_named(@definitions, name),
    theirs: other.definitions,
    right: paths.place_named(other.definitions, other_name),
  }

  claim if succeeds and result is some(found) { types.are_separated_by(found) }
  claim if succeeds and paths.are_identities_right(types.ours, types.theirs) {
    types.agree_short_of(result)
  }

  claim if fails { types.meet_broken_name_first() }

  ours = @definitions
  theirs = other.definitions
  difference.between(ours, ours.id(name), theirs, theirs.id(other_name))
}

// Writes a check of a type's fingerprint, and then every definition that it reaches, as text. It
// hashes and fails as `fingerprint` does.
pub fn Schema.type_text(edit self, name: Str) -> Text fails Unresolved {
  claim @only_hashes_stale(old self)
  claim succeeds == (@definitions.known(name) is not none)

  stated = @fingerprint(name)
  writing.of_type(@definitions, @definitions.id(name), stated)
}

// Writes every definition as text, with no check. Broken names don't matter, and nothing is hashed.
pub fn Schema.whole_text(self) -> Text { writing.of_schema(@definitions) }

// Takes in each of a text's definitions as `define` does, and returns the names in its checks, in
// the text's order. Each check has to be met by the text alone. What's hashed to judge that isn't
// kept or counted. A refused text changes nothing.
pub fn Schema.read_text(edit self, text: Str) -> List<Text> fails Refusal {
  claim if fails { identical(self, old self) }
  claim if parsing.has_stray_return(text) { fails }
  claim @hashed_count() == (old self).hashed_count()
  claim if succeeds {
    contents = reading.accept(text)
    merging.has_taken_in(@definitions, old @definitions, contents.definitions, :all)
      and result == contents.checks.map(check => check.name)
      and if merging.has_nothing_new(old @definitions, contents.definitions, :all) {
        identical(self, old self)
      }
  }

  claim if succeeds {
    every name: Text { @definitions.keeps_hash_if_unchanged(old @definitions, name) }
  }

  contents = reading.accept(text)
  merging.take_in(edit @definitions, contents.definitions, :all)
  contents.checks.map(check => check.name)
}

// Takes in just those of a text's definitions whose names aren't defined here. It refuses all that
// `read_text` does, and also a text with a check that wouldn't hold here, because a definition of
// ours stays. That refusal lists the conflicts that the checked type reaches in the text. A refused
// text changes nothing.
pub fn Schema.fill_gaps(edit self, text: Str) -> Filled fails Refusal {
  spec ours = old @definitions

  // Rule 8: a refused text changes nothing, and an accepted one keeps its checks.
  claim if fails { identical(self, old self) }
  claim if succeeds {
    contents = reading.accept(text)
    judged: Definitions = filling.judge_checks(ours, contents, result.conflicts)
    filling.keeps_checks(@definitions, contents, judged)
  }

  // Rule 10: a stray carriage return is refused.
  claim if parsing.has_stray_return(text) { fails }

  // Rule 11: just the gaps are filled, so none of our definitions changes, and nor does any hash.
  claim if succeeds { @has_filled_gaps(old self, reading.accept(text), result) }
  claim @definitions.has_same_hashes(ours) and @hashed_count() == (old self).hashed_count()

  // Rule 12: a text that `read_text` would accept is refused only for a spoiled check.
  claim if fails refusal and reading.accept(text) returns contents {
    filling.names_its_conflicts(refusal, ours, contents)
  }

  contents = reading.accept(text)
  conflicts = merging.conflicts(@definitions, contents.definitions)
  _ = filling.judge_checks(@definitions, contents, conflicts)
  merging.take_in(edit @definitions, contents.definitions, :just_gaps)
  Filled { checked: contents.checks.map(check => check.name), conflicts }
}

// Whether one type is the other, or leads to it through any number of definitions.
pub spec fn Schema.reaches(self, from: Str, to: Str) -> Bool { @definitions.reaches(from, to) }

// Whether this is the fingerprint of the identity that's up to date for a name.
spec fn Schema.remembers(self, name: Str, found: Fingerprint) -> Bool {
  @definitions.known(name) is some(known) and fingerprint.is_of(found, known)
}

// No definition has changed, and nothing that was up to date has been hashed again.
spec fn Schema.only_hashes_stale(self, before: Schema) -> Bool {
  @definitions.has_same_names(before.definitions)
    and @refresher.only_hashes_stale(
      before.refresher, @definitions.entries, before.definitions.entries,
    )
}

// Each gap has the text's definition, no other definition has changed, and with no gap nothing has.
// The answer has just the checked names and the conflicts.
spec fn Schema.has_filled_gaps(self, before: Schema, contents: Contents, answer: Filled) -> Bool {
  (ours, theirs) = (before.definitions, contents.definitions)
  merging.has_taken_in(@definitions, ours, theirs, :just_gaps)
    and (if merging.has_nothing_new(ours, theirs, :just_gaps) { identical(self, before) })
    and answer.checked == contents.checks.map(check => check.name)
    and merging.are_conflicts(answer.conflicts, ours, theirs)
}

pub proof fn hashing_keeps_reach(now: Schema, before: Schema, from: Str, to: Str) {
  claim if now.only_hashes_stale(before) and now.reaches(from, to) { before.reaches(from, to) }

  definitions.same_graph_reaches(now.definitions, before.definitions, from, to)
}

pub proof fn hashed_reaches_only_defined(schema: Schema, missing: Str) {
  claim every name: Text {
    if schema.definitions.known(name) is not none {
      not broken.is_problem_of(schema.definitions, name, :undefined(missing))
    }
  }

  if schema.definitions.body_of(missing) is none {
    definitions.nothing_hashed_reaches(schema.definitions, missing)
  }
}
