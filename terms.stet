// The terms in which claims speak of definitions, which is by their names. None of this is built.
part of definitions

pub spec fn Definitions.body_of(self, name: Str) -> Body? { @entries.get(try @ids.get(name))?.body }

// The identity that's remembered for a name, if it's up to date.
pub spec fn Definitions.known(self, name: Str) -> Identity? {
  entry = try @entries.get(try @ids.get(name))
  if entry.state is :current(identity) { identity } else { none }
}

spec fn Definitions.uses_of(self, name: Str) -> [Use] {
  id = @ids.get(name) else return []
  @entries.get(id)?.uses else []
}

spec fn Definitions.name_of(self, use: Use) -> Text? { @entries.get(use.target)?.name }

// Whether these are the names that a definition mentions, in order.
pub spec fn Definitions.mentions_are(self, name: Str, mentions: [Str]) -> Bool {
  uses = @uses_of(name)
  uses.size == mentions.size
    and every at in 0..uses.size { @name_of(uses[at]) is some(found) and found == mentions[at] }
}

pub spec fn Definitions.has_definition(self, name: Str, flat: Flattened) -> Bool {
  @body_of(name) is some(body) and body == flat.body and @mentions_are(name, flat.mentions)
}

pub spec fn Definitions.is_defined_as_in(self, other: Definitions, name: Str) -> Bool {
  ours = @uses_of(name)
  theirs = other.uses_of(name)
  identical(@body_of(name), other.body_of(name))
    and ours.size == theirs.size
    and every at in 0..ours.size { @name_of(ours[at]) == other.name_of(theirs[at]) }
}

// Each of `other`'s definitions is the same here, and so is each identity that it has without one.
pub spec fn Definitions.bears_out(self, other: Definitions) -> Bool {
  every name: Text {
    if other.body_of(name) is not none {
      @is_defined_as_in(other, name)
    } else {
      other.known(name) is none or other.is_hashed_as_in(self, name)
    }
  }
}

pub spec fn Definitions.is_hashed_as_in(self, other: Definitions, name: Str) -> Bool {
  other.known(name) is not none and identical(@known(name), other.known(name))
}

pub spec fn Definitions.has_same_hashes(self, before: Definitions) -> Bool {
  every name: Text { identical(@known(name), before.known(name)) }
}

// After several edits, a type has its old identity if all that it reached is defined as it was, and
// otherwise has none.
pub spec fn Definitions.keeps_hash_if_unchanged(self, before: Definitions, name: Str) -> Bool {
  identical(@known(name), if @is_unchanged_from(before, name) { before.known(name) } else { none })
}

spec fn Definitions.is_unchanged_from(self, before: Definitions, root: Str) -> Bool {
  every name: Text {
    if before.reaches(root, name) { @is_defined_as_in(before, name) }
  }
}

// Whether one name is the other, or leads to it by any number of mentions.
pub spec fn Definitions.reaches(self, from: Str, to: Str) -> Bool {
  from == to
    or (@ids.get(from) is some(start)
      and @ids.get(to) is some(end)
      and depends_on(@entries, start, end))
}

// What an edit to one name does: no other definition changes, a type that can't reach it keeps its
// identity, and no type that does reach it is still taken to be up to date.
pub spec fn Definitions.is_after_edit(self, before: Definitions, edited: Str) -> Bool {
  every name: Text {
    (name == edited or @is_defined_as_in(before, name))
      and (before.reaches(name, edited) or identical(@known(name), before.known(name)))
      and (@known(name) is none
        or (identical(@known(name), before.known(name)) and not @reaches(name, edited)))
  }
}
