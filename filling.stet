// Judges whether a text's checks would still hold once it had filled a schema's gaps, where the
// schema's own definitions stay. The schema is only read, so a refusal has nothing to undo.
import ./body { Flattened }
import ./definitions { Definitions }
import ./fingerprint
import ./identity { Identity }
import ./listing
import ./merging
import ./reading { Check, Contents }
import ./refresh { Refresher }
import ./refusal { Refusal }

pub data Filled {
  checked: List<Text>,    // The names in the text's checks, in the text's order.
  conflicts: List<Text>,  // The names passed over though ours differ, in the order of their bytes.
}

// Refuses a text at the first check that wouldn't hold once our definitions had taken the place of
// its `conflicts`. It hashes the checked types again to find out, since a conflict needn't spoil a
// check that reaches it: ours may have the same structure.
//
// The result is only for claims, and has the definitions among which the checks were met.
pub fn judge_checks(
  ours: Definitions,
  contents: Contents,
  conflicts: [Text],
) -> ProofOnly<Definitions> fails Refusal {
  proved require ours.is_sound() and merging.are_conflicts(conflicts, ours, contents.definitions)
  claim if succeeds and not conflicts.is_empty() {
    is_preview(result, ours, contents.definitions) and are_met(contents.checks, ours, result)
  }

  claim if conflicts.is_empty() { succeeds and identical(result, contents.definitions) }
  claim if fails refusal { names_its_conflicts(refusal, ours, contents) }

  // With no conflict, all that a check reaches will be defined as in the text, which has met it.
  if conflicts.is_empty() { return proof_only(contents.definitions) }

  var all = preview(ours, contents), refresher = Refresher.new()
  for at, check in contents.checks {
    invariant is_preview(all, ours, contents.definitions)
    invariant are_met(contents.checks[..at], ours, all)

    Check { line, name, stated } = check
    is_met = if identity_in(ours, name) is some(kept) {
      fingerprint.of(kept) == stated
    } else {
      (refresher.fingerprint(edit all, all.id(name)) == stated) catch _ { false }
    }

    if is_met { continue }

    listed = conflicts_reached(contents.definitions, conflicts, name)
    if listed.is_empty() {
      panic("only a conflict can spoil a check that the text has met")
    }

    fail Refusal { line, fault: :check_conflicts(name, listed) }
  }

  proof_only(all)
}

// This follows the text's definitions and not ours, so its cost depends only on the text.
fn conflicts_reached(theirs: Definitions, conflicts: [Text], checked: Str) -> List<Text> {
  proved require theirs.is_sound() and listing.are_in_order(conflicts)
  claim listing.are_in_order(result)
  claim every name: Text {
    result.has(name) == (conflicts.has(name) and theirs.reaches(checked, name))
  }

  reached = Set.of(listing.reached(theirs, [theirs.ids[checked]]))
  conflicts.filter(name => reached.has(theirs.ids[name]))
}

// Returns what the checked types would reach once the gaps were filled, as far as the types that we
// have hashed. Those reach no gap, so their identities will stay as they are. They're left
// undefined, and are just given those identities, so what they reach costs nothing.
fn preview(ours: Definitions, contents: Contents) -> Definitions {
  proved require ours.is_sound()
  claim result.can_be_hashed() and is_preview(result, ours, contents.definitions)

  var all = copy_unhashed(ours, contents)
  for id in 0..all.entries.size {
    invariant all.can_be_hashed() and is_preview(all, ours, contents.definitions)
    invariant every entry in all.entries[id..] { entry.body is not none or entry.state is :stale }

    if all.entries[id].body is none and identity_in(ours, all.entries[id].name) is some(kept) {
      spec before = all
      all.settle(u32(id), :current(kept))
      proof definitions.same_graph_is_tidy(all, before)
    }
  }

  all
}

// Copies the definitions that the checks lead to, ours first, and stops at our hashed types.
fn copy_unhashed(ours: Definitions, contents: Contents) -> Definitions {
  proved require ours.is_sound()
  claim result.is_sound() and is_preview(result, ours, contents.definitions)
  claim every name: Text { result.known(name) is none }

  var all = Definitions.new(), waiting = List<Str>()
  for check in contents.checks { waiting.push(check.name) }
  while waiting.pop() is some(name) {
    invariant all.is_sound() and is_preview(all, ours, contents.definitions)
    invariant every other: Text { all.known(other) is none }

    if all.defines(name) or identity_in(ours, name) is not none { continue }
    flat = definition_in(ours, name) else definition_in(contents.definitions, name) else continue
    waiting.extend(flat.mentions)
    all.define(name, flat)
  }

  all
}

fn identity_in(all: Definitions, name: Str) -> read Identity? {
  all.identity(try all.ids.get(name))
}

fn definition_in(all: Definitions, name: Str) -> Flattened? {
  proved require all.is_sound()
  claim if result is some(flat) {
    all.has_definition(name, flat)
  } else {
    all.body_of(name) is none
  }

  all.flattened(try all.ids.get(name))
}

// The rest of this file is for claims.

// Each check was met by a hash that the schema keeps, or else among the `judged` definitions and
// identities, which are all in the schema.
pub spec fn keeps_checks(schema: Definitions, contents: Contents, judged: Definitions) -> Bool {
  schema.bears_out(judged) and are_met(contents.checks, schema, judged)
}

spec fn are_met(checks: [Check], ours: Definitions, judged: Definitions) -> Bool {
  every check in checks { reading.is_met(ours, check) or reading.is_met(judged, check) }
}

// Each definition is ours, or else the text's, and isn't one that we have hashed. An undefined name
// has no identity but the one that we keep for it.
spec fn is_preview(all: Definitions, ours: Definitions, theirs: Definitions) -> Bool {
  every name: Text {
    if all.body_of(name) is none {
      all.known(name) is none or all.is_hashed_as_in(ours, name)
    } else if ours.body_of(name) is not none {
      all.is_defined_as_in(ours, name) and ours.known(name) is none
    } else {
      all.is_defined_as_in(theirs, name)
    }
  }
}

// The refusal is for one of the text's checks, and lists just the conflicts that its type reaches
// in the text, of which there's at least one.
pub spec fn names_its_conflicts(refusal: Refusal, ours: Definitions, contents: Contents) -> Bool {
  :check_conflicts(checked, listed) = refusal.fault else return false
  (any check in contents.checks { check.name == checked and check.line == refusal.line })
    and are_conflicts_reached(listed, ours, contents.definitions, checked)
    and not listed.is_empty()
}

spec fn are_conflicts_reached(
  listed: [Text],
  ours: Definitions,
  theirs: Definitions,
  checked: Str,
) -> Bool {
  listing.are_in_order(listed) and every name: Text {
    listed.has(name) == (merging.is_conflict(ours, theirs, name) and theirs.reaches(checked, name))
  }
}
