// Where a path leads in a type, written for proofs. None of this is built.
part proofs/paths

import ./body { Form, Span }
import ./definitions { Definitions, Id }
import ./difference { Step }
import ./format
import ./types { Kind, Shape }

// A path may lead to a part, to a field that isn't there, or to a name that stands for nothing.
pub spec type Place = part(Id, u32) | missing | broken
pub spec type Sight = found(Shape?) | broken

// What's at the end of a path.
pub spec fn sight(all: Definitions, from: Place, path: [Step]) -> Sight {
  match follow(all, from, path) {
    :part(id, part) => :found(shape_at(all, id, part))
    :missing => :found(none)
    :broken => :broken
  }
}

// Whether a path shows the same from both places. Two broken names aren't known to be the same.
pub spec fn agree(
  ours: Definitions,
  theirs: Definitions,
  left: Place,
  right: Place,
  path: [Step],
) -> Bool {
  sight(ours, left, path) == sight(theirs, right, path) and sight(ours, left, path) is not :broken
}

pub spec fn follow(all: Definitions, from: Place, path: [Step]) -> Place {
  if path.is_empty() { from } else { follow(all, child(all, from, path[0]), path[1..]) }
}

pub spec fn child(all: Definitions, parent: Place, step: Step) -> Place {
  opaque

  :part(id, part) = parent else return parent
  some(:compound(shape, children)) = form_at(all, id, part) else return :missing
  name = if step is :field(text) { text } else { "" }
  if step != step_of(shape.kind, name) { return :missing }
  parts = range_list(children.start, children.end)
  at = parts.first_where(each => name_at(all, id, each) == name) else return :missing
  place_of(all, id, at)
}

pub spec fn step_of(kind: Kind, name: Str) -> Step {
  match kind {
    :record | :choice => :field(name)
    :optional => :content
    else => :item
  }
}

pub spec fn place_named(all: Definitions, name: Str) -> Place {
  if all.ids.get(name) is some(id) { place_of(all, id, 0) } else { :broken }
}

// The place that a part stands for, which is itself unless it's a reference.
pub spec fn place_of(all: Definitions, id: Id, part: Int) -> Place {
  opaque

  if form_at(all, id, part) is none or part > u32.max_value() { return :broken }
  target = target_at(all, id, part) else {
    return if shape_at(all, id, part) is none { :broken } else { :part(id, u32(part)) }
  }

  end = range_list(0, 1 << 32).first_where(each => means(all, target, each)) else return :broken
  :part(u32(end), 0)
}

spec data Steps { count: Int }

// Whether a name leads through any number of aliases to this definition, which isn't one.
pub spec fn means(all: Definitions, id: Id, end: Int) -> Bool {
  opaque

  any steps: Steps { means_within(all, id, end, steps.count) }
}

pub spec fn means_within(all: Definitions, id: Id, end: Int, steps: Int) -> Bool {
  decreases steps

  if steps <= 0 { return false }
  next = target_at(all, id, 0) else return id == end and shape_at(all, id, 0) is not none
  means_within(all, next, end, steps - 1)
}

pub spec fn form_at(all: Definitions, id: Id, part: Int) -> Form? {
  body = try all.entries.get(id)?.body
  body.parts.get(part)?.form
}

pub spec fn name_at(all: Definitions, id: Id, part: Int) -> [u8] {
  body = all.entries.get(id)?.body else return []
  body.name_of(part)
}

pub spec fn shape_at(all: Definitions, id: Id, part: Int) -> Shape? {
  match form_at(all, id, part) {
    some(:scalar(shape)) | some(:compound(shape, _)) => shape
    else => none
  }
}

pub spec fn target_at(all: Definitions, id: Id, part: Int) -> Id? {
  some(:reference(mention)) = form_at(all, id, part) else return none
  all.entries[id].uses.get(mention)?.target
}

// Whether types that have been hashed to the same identity really have the same structure, once
// aliases are followed. In general that rests on the hashing, which isn't proved.
pub spec fn are_identities_right(ours: Definitions, theirs: Definitions) -> Bool {
  opaque

  every a: Id {
    every b: Id {
      if ours.entries.get(a)?.state is some(:current(first))
          and theirs.entries.get(b)?.state is some(:current(second))
          and format.mark_of(first) == format.mark_of(second) {
        every path: List<Step> {
          agree(ours, theirs, place_of(ours, a, 0), place_of(theirs, b, 0), path)
        }
      }
    }
  }
}

// A claim says nothing where its supposition is false, so these two show that real schemas meet it.
pub proof fn identities_are_right_if_none(ours: Definitions, theirs: Definitions) {
  require (every entry in ours.entries { entry.state is not :current(_) })
    or every entry in theirs.entries { entry.state is not :current(_) }
  claim are_identities_right(ours, theirs)
}

// Scalars need no hash, so it's proved outright of them, however many aliases they have.
pub proof fn identities_of_scalars_are_right(ours: Definitions, theirs: Definitions) {
  require has_only_scalars(ours), has_only_scalars(theirs)
  claim are_identities_right(ours, theirs)

  // Any step from a scalar leads nowhere, on either side.
  prove every path: List<Step> {
    follow(ours, :missing, path) == :missing and follow(theirs, :missing, path) == :missing
  } by {
    stays_missing(ours, path)
  }
}

// Each definition that's up to date stands for the scalar that its identity says.
spec fn has_only_scalars(all: Definitions) -> Bool {
  every id: Id {
    if all.entries.get(id)?.state is some(:current(known)) {
      known is :scalar(shape)
        and place_of(all, id, 0) is :part(end, part)
        and form_at(all, end, part) == :scalar(shape)
    }
  }
}
