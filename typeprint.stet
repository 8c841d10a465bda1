// Eight-byte fingerprints for message definitions, which may refer to one another in circles.
//
// A fingerprint depends only on a type's structure: its kinds, widths and field names, as far as it
// reaches. The names of types, aliases, the order of declarations and unrolling don't enter into
// it.

pub module

import ./body
import ./definitions { Definitions }
import ./difference
import ./fingerprint
import ./refresh { Refresher }
import ./types

pub type Type = types.Type
pub type Field = types.Field
pub type Fingerprint = fingerprint.Fingerprint
pub type Difference = difference.Difference
pub type Step = difference.Step
pub type Shape = types.Shape
pub type Kind = types.Kind
pub type DuplicateField = types.DuplicateField
pub type Unresolved = types.Unresolved

// A set of named definitions, which remembers what it has hashed.
pub type Schema { definitions: Definitions, refresher: Refresher }

pub fn Schema.new() -> Schema {
  Schema { definitions: Definitions.new(), refresher: Refresher.new() }
}

// Adds a definition, or replaces the one with this name. It may refer to names that aren't defined
// yet. Nothing is hashed until a fingerprint is asked for. Repeating a definition isn't an edit, so
// a caller can define everything again when a file changes.
pub fn Schema.define(edit self, name: Str, definition: Type) fails DuplicateField {
  claim if fails { identical(self, old self) }

  @definitions.define(name, body.flatten(definition))
}

// Returns false if there was no such definition. The types that reach it have no fingerprint until
// it's defined again.
pub fn Schema.remove(edit self, name: Str) -> Bool { @definitions.remove(name) }

// How many times a definition has been hashed so far, which shows what an edit has cost.
pub fn Schema.hashed_count(self) -> Int { @refresher.hashed_count }

// Hashes whatever the type reaches that isn't up to date. It fails only if this type reaches a name
// that doesn't stand for anything, whatever state the rest of the schema is in.
pub fn Schema.fingerprint(edit self, name: Str) -> Fingerprint fails Unresolved {
  @fingerprint_of(@definitions.id(name))
}

// Returns the fingerprint of every definition, or fails if any of them has none.
pub fn Schema.fingerprints(edit self) -> Map<Text, Fingerprint> fails Unresolved {
  var all = Map<Text, Fingerprint>()
  all.reserve(@definitions.ids.size)
  for id in 0..@definitions.entries.size {
    if @definitions.entries[id].body is none { continue }
    found = @fingerprint_of(u32(id))
    all[@definitions.entries[id].name] = found
  }

  all
}

// Returns the shortest path that separates a type here from one in `other`, which may be this same
// schema, or none if they have the same structure. Of equally short paths it picks the first by the
// bytes of its field names. It fails if it meets a broken name before it finds a difference.
//
// It hashes nothing, but is quicker after a fingerprint, since it then skips the types that agree.
pub fn Schema.difference(self, name: Str, other: Schema, other_name: Str) -> Difference?
    fails Unresolved {
  ours = @definitions
  theirs = other.definitions
  difference.between(ours, ours.id(name), theirs, theirs.id(other_name))
}

fn Schema.fingerprint_of(edit self, id: definitions.Id) -> Fingerprint fails Unresolved {
  @refresher.refresh(edit @definitions, id)
  fingerprint.of(@definitions.identity(id) else panic("a refresh leaves its definition current"))
}
