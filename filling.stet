// Judges whether a text's checks would still hold once it had filled a schema's gaps, where the
// schema's own definitions stay. The schema is only read, so a refusal has nothing to undo.
import ./body { Flattened }
import ./definitions { Definitions }
import ./reading { Check, Contents }
import ./refresh { Refresher }
import ./refusal { Refusal }

pub data Filled {
  checked: List<Text>,    // The names in the text's checks, in the text's order.
  conflicts: List<Text>,  // The names passed over though ours differ, in the order of their bytes.
}

// A conflict needn't spoil a check that reaches it, since ours may have the same structure.
pub fn judge_checks(ours: Definitions, contents: Contents) fails Refusal {
  proved require ours.is_sound()

  var all = preview(ours, contents), refresher = Refresher.new()
  for Check { line, name, stated } in contents.checks {
    is_met = (reading.fingerprint_in(edit all, edit refresher, name) == stated) catch _ { false }
    if not is_met { fail Refusal { line, fault: :check_conflicts(name) } }
  }
}

// Returns all that the checked types would reach once the gaps were filled. The rest of the schema
// costs nothing, however large it is.
fn preview(ours: Definitions, contents: Contents) -> Definitions {
  proved require ours.is_sound()

  var all = Definitions.new(), waiting = List<Str>()
  for check in contents.checks { waiting.push(check.name) }
  while waiting.pop() is some(name) {
    if all.defines(name) { continue }
    flat = definition_in(ours, name) else definition_in(contents.definitions, name) else continue
    waiting.extend(flat.mentions)
    all.define(name, flat)
  }

  all
}

fn definition_in(all: Definitions, name: Str) -> Flattened? {
  proved require all.is_sound()

  all.flattened(try all.ids.get(name))
}
