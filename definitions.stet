// The named definitions, the references between them, and the identities that are up to date.
part proofs/definitions

import ./body { Body, Flattened }
import ./identity { Identity }
import ./types { Unresolved }

// A position in `Definitions.entries`.
pub type Id = u32

pub type Definitions {
  pub readonly ids: Map<Text, Id> = Map(),
  pub readonly entries: List<Entry> = [],
  vacant: List<Id> = [],
}

// A name has an entry for as long as it's defined or mentioned, and a body while it's defined.
pub data Entry {
  name: Text,
  body: Body? = none,
  uses: List<Use> = [],  // There's one for each of the body's mentions.
  mention_count: u32 = 0,
  dependents: List<Dependent> = [],
  state: State = :stale,
}

// The two ends of a reference know each other's positions, so that it can be unlinked without a
// search. Only settled definitions are listed as dependents, so an edit never visits a stale one.
pub data Use { target: Id, position: u32 = 0 }
pub data Dependent { user: Id, mention: u32 }

// A definition that's current or broken is settled, and stays so until an edit that it reaches.
// Whatever a current one refers to is current too, but a broken one may refer to stale ones.
pub type State =
  | stale
  | open(u32)  // It's being hashed, and is at this position on the search's stack.
  | current(Identity)
  | broken(Id)  // It reaches this name, which is undefined or is an alias for itself.

pub fn Definitions.new() -> Definitions {
  claim result.is_sound() and result.ids.is_empty()

  Definitions {}
}

pub fn Definitions.id(self, name: Str) -> Id fails Unresolved {
  @ids.get(name) else fail :undefined(name)
}

// A name that's only mentioned has an id, but isn't defined.
pub fn Definitions.defines(self, name: Str) -> Bool {
  claim result == (@body_of(name) is not none)

  @ids.get(name) is some(id) and @entries[id].body is not none
}

pub fn Definitions.body(self, id: Id) -> read Body fails Unresolved {
  @entries[id].body else fail :undefined(@entries[id].name)
}

pub fn Definitions.identity(self, id: Id) -> read Identity? {
  if @entries[id].state is :current(identity) { identity } else { none }
}

// Says what's wrong with the name that a broken definition reaches.
pub fn Definitions.problem(self, culprit: Id) -> Unresolved {
  entry = @entries[culprit]
  if entry.body is none { :undefined(entry.name) } else { :alias_loop(entry.name) }
}

// Returns a definition in the form that `define` takes, or none if the name isn't defined.
pub fn Definitions.flattened(self, id: Id) -> Flattened? {
  proved require @is_sound() and id < @entries.size
  claim (result is none) == (@entries[id].body is none)
  claim if result is some(flat) { @has_definition(@entries[id].name, flat) }

  entry = @entries[id]
  body = try entry.body
  var mentions = List<Str>()
  for at, use in entry.uses {
    invariant mentions.size == at

    mentions.push(@entries[use.target].name)
  }

  Flattened { body, mentions }
}

pub fn Definitions.define(edit self, name: Str, take flat: Flattened) {
  proved require @is_sound()
  claim @is_sound()
  claim identical(@body_of(name), some(old flat.body)) and @mentions_are(name, old flat.mentions)
  claim if (old self).has_definition(name, old flat) {
    identical(self, old self)
  } else {
    @is_after_edit(old self, name)
  }

  id = @intern(name, proof_only([]))
  if @is_defined_as(id, flat) { return }
  spec named = self
  @invalidate(id)
  proof same_graph_is_tidy(self, named)

  uses = @intern_all(flat.mentions)
  spec counted = self
  @entries[id].body = take flat.body
  proof same_counts(@entries, counted.entries)
  @replace_uses(id, uses)
  proof used_is_listed(self)
  prove @ids.get(name) == id
  prove every at, mention in old flat.mentions {
    @entries[@entries[id].uses[at].target].name == mention
  }

  proof edit_keeps_the_rest(self, counted, old self, name, id)
}

// Defines each name that `other` does, as it's defined there.
pub fn Definitions.define_all(edit self, other: Definitions) {
  proved require @is_sound() and other.is_sound()
  claim @is_sound() and @has_taken_in(other, old self)
  claim if (old self).has_all_of(other) { identical(self, old self) }
  claim every name: Text { @keeps_hash_if_unchanged(old self, name) }

  for id, entry in other.entries {
    invariant @is_sound() and every name: Text {
      is_done = other.body_of(name) is not none and other.ids.get(name) is some(at) and at < id
      if is_done { @is_defined_as_in(other, name) } else { @is_defined_as_in(old self, name) }
    }

    invariant if (old self).has_all_of(other) { identical(self, old self) }
    invariant every name: Text { @keeps_hash_if_unchanged(old self, name) }

    flat = other.flattened(u32(id)) else continue
    spec before = self
    @define(entry.name, flat)
    prove every name: Text { @keeps_hash_if_unchanged(old self, name) } by {
      one_more_edit(self, before, old self, entry.name, name)
    }
  }
}

// Defines each name that `other` does and this doesn't, as it's defined there.
pub fn Definitions.define_missing(edit self, other: Definitions) {
  proved require @is_sound() and other.is_sound()
  claim @is_sound() and @has_filled_gaps(other, old self)
  claim if (old self).has_no_gap_for(other) { identical(self, old self) }
  claim every name: Text { identical(@known(name), (old self).known(name)) }

  for id, entry in other.entries {
    invariant @is_sound() and every name: Text {
      is_done = (old self).is_gap_for(other, name) and other.ids.get(name) is some(at) and at < id
      if is_done { @is_defined_as_in(other, name) } else { @is_defined_as_in(old self, name) }
    }

    invariant if (old self).has_no_gap_for(other) { identical(self, old self) }
    invariant every name: Text { identical(@known(name), (old self).known(name)) }

    if @defines(entry.name) { continue }
    flat = other.flattened(u32(id)) else continue

    // Nothing that has been hashed reaches an undefined name.
    proof edit_is_complete(self, entry.name)
    @define(entry.name, flat)
  }
}

// Adds a stand-in for a type that was hashed elsewhere. It has that type's identity and none of its
// parts, so these definitions are then only good for hashing, which stops at it.
pub fn Definitions.add_stand_in(edit self, name: Str, identity: Identity) {
  proved require @is_sound() and @body_of(name) is none
  claim @is_sound() and identical(@known(name), some(identity))
  claim every other: Text {
    other == name
      or (@is_defined_as_in(old self, other) and identical(@known(other), (old self).known(other)))
  }

  proof edit_is_complete(self, name)
  @define(name, Flattened { body: Body.empty(), mentions: [] })

  // It mentions nothing, so there are no dependents to list.
  spec defined = self
  @entries[@ids[name]].state = :current(identity)
  proof same_graph_is_tidy(self, defined)
}

// Lists the names that both define, and that `define_all` would edit, in the order of their bytes.
pub fn Definitions.conflicts_with(self, other: Definitions) -> List<Text> {
  proved require @is_sound() and other.is_sound()
  claim every name: Text { result.has(name) == @is_conflict(other, name) }
  claim are_in_order(result)

  var names = List<Text>()
  for id, entry in other.entries {
    invariant every name: Text {
      names.has(name) == (@is_conflict(other, name) and other.ids.get(name) is some(at) and at < id)
    }

    invariant every second in 0..names.size {
      every first in 0..second { names[first] != names[second] }
    }

    if not @defines(entry.name) { continue }
    flat = other.flattened(u32(id)) else continue
    if not @is_defined_as(@ids[entry.name], flat) { names.push(entry.name) }
  }

  names.sort()
  names
}

// Returns false if the name wasn't defined.
pub fn Definitions.remove(edit self, name: Str) -> Bool {
  proved require @is_sound()
  claim @is_sound()
  claim result == ((old self).body_of(name) is not none) and @body_of(name) is none
  claim if result { @is_after_edit(old self, name) } else { identical(self, old self) }

  id = @ids.get(name) else return false
  if @entries[id].body is none { return false }
  @invalidate(id)
  proof same_graph_is_tidy(self, old self)

  // The body goes last, or a definition that mentions itself would be vacated twice.
  @replace_uses(id, [])
  spec unused = self
  @entries[id].body = none
  proof same_counts(@entries, unused.entries)
  @vacate_if_unused(id, proof_only([]))
  proof edit_keeps_the_rest(self, old self, old self, name, id)
  true
}

fn Definitions.is_defined_as(self, id: Id, flat: Flattened) -> Bool {
  proved require @is_sound() and id < @entries.size and @is_listed(id)
  claim result == @has_definition(@entries[id].name, flat)

  entry = @entries[id]
  if not (entry.body is some(existing) and existing == flat.body) { return false }
  if entry.uses.size != flat.mentions.size { return false }
  for mention, use in entry.uses {
    if @entries[use.target].name != flat.mentions[mention] { return false }
  }

  true
}

fn Definitions.intern(edit self, name: Str, pending: ProofOnly<List<Use>>) -> Id {
  proved require @is_sound_with(pending)
  claim @is_sound_with(pending) and @ids.get(name) == result and @only_adds_names(old self)
  claim if (old self).ids.has(name) {
    identical(self, old self)
  } else {
    @entries[result].dependents.is_empty() and @entries[result].state is :stale
  }

  proof uses_are_counted(@entries)
  known = @ids.size
  id = @ids.get_or_insert(name, @vacant.last() else u32(@entries.size))
  if @ids.size == known { return id }
  if @vacant.pop() is none { @entries.push(Entry { name }) } else { @entries[id].name = name }
  proof same_counts(@entries, old @entries)
  id
}

// Returns a use for each mention, and counts it.
fn Definitions.intern_all(edit self, mentions: [Str]) -> List<Use> {
  proved require @is_sound()
  claim @is_sound_with(result) and @only_adds_names(old self) and @are_uses_of(result, mentions)

  var uses = List<Use>()
  uses.reserve_exact(mentions.size)
  for at, mention in mentions {
    invariant @is_sound_with(uses)
      and @only_adds_names(old self)
      and @are_uses_of(uses, mentions[..at])

    target = @intern(mention, proof_only(uses))
    spec uncounted = @entries
    @entries[target].mention_count += 1
    proof same_counts(@entries, uncounted)
    uses.push(Use { target })
  }

  uses
}

fn Definitions.replace_uses(edit self, id: Id, take uses: List<Use>) {
  proved require @is_sound_with(uses) and id < @entries.size
  proved require @entries[id].state is :stale and @entries[id].body is not none
  claim @is_sound() and @only_drops_names(old self, id) and identical(@entries[id].uses, old uses)

  dropped = replace(edit @entries[id].uses, uses)
  proof counts_follow_uses(@entries, old @entries, id)
  for at, use in dropped {
    invariant @is_sound_with(dropped[at..]) and @only_drops_names(old self, id)

    spec counted = @entries
    @entries[use.target].mention_count -= 1
    proof same_counts(@entries, counted)
    @vacate_if_unused(use.target, proof_only(dropped[at + 1..]))
  }
}

fn Definitions.vacate_if_unused(edit self, id: Id, pending: ProofOnly<List<Use>>) {
  proved require @is_sound_with(pending) and id < @entries.size and @is_listed(id)
  claim @is_sound_with(pending) and @only_drops_names(old self, -1)

  if @entries[id].body is not none or @entries[id].mention_count > 0 { return }
  proof uses_are_counted(@entries)
  @ids.swap_remove(@entries[id].name)
  @entries[id] = Entry { name: "" }
  @vacant.push(id)
  proof same_counts(@entries, old @entries)
}

// Makes a definition stale, along with the settled ones that depend on it and no others. One that's
// stale already may still have broken dependents.
fn Definitions.invalidate(edit self, start: Id) {
  proved require is_linked(@entries) and is_closed(@entries)
  proved require @entries.get(start)?.state is not some(:open(_))
  claim is_linked(@entries) and is_closed(@entries) and has_same_graph(@entries, old @entries)
  claim @entries[start].state is :stale
  claim if (old @entries)[start].state is :stale and (old @entries)[start].dependents.is_empty() {
    identical(self, old self)
  }

  claim every id in 0..@entries.size { is_kept_or_stale(@entries, old @entries, start, id) }

  proof depends_on_itself(@entries, start)
  if @entries[start].state is not :stale { @make_stale(start) }
  if @entries[start].dependents.is_empty() { return }

  var waiting: List<Id> = [start]
  while waiting.pop() is some(id) {
    invariant is_spreading(@entries, old @entries, start, waiting)

    while @entries[id].dependents.last()?.user is some(user) {
      invariant is_spreading(@entries, old @entries, start, waiting + [id])

      proof one_step_further(old @entries, user, id, start)
      @make_stale(user)
      waiting.push(user)
    }
  }
}

fn Definitions.make_stale(edit self, id: Id) {
  proved require is_linked(@entries) and id < @entries.size and is_settled(@entries[id].state)
  claim is_linked(@entries) and sets_state(@entries, old @entries, id, :stale)

  @entries[id].state = :stale
  for mention in 0..@entries[id].uses.size {
    invariant is_partly_linked(@entries, id, mention, @entries[id].uses.size)

    Use { target, position } = @entries[id].uses[mention]
    @entries[target].dependents.swap_remove(position)
    if @entries[target].dependents.get(position) is some(moved) {
      @entries[moved.user].uses[moved.mention].position = position
    }
  }
}

pub fn Definitions.open(edit self, id: Id, position: u32) {
  proved require is_linked(@entries) and id < @entries.size and @entries[id].state is :stale
  claim is_linked(@entries) and sets_state(@entries, old @entries, id, :open(position))

  @entries[id].state = :open(position)
}

pub fn Definitions.settle(edit self, id: Id, take state: State) {
  proved require is_linked(@entries) and id < @entries.size
  proved require @entries[id].state is :open(_) and is_settled(state)
  claim is_linked(@entries) and sets_state(@entries, old @entries, id, old state)

  @entries[id].state = state
  for mention in 0..@entries[id].uses.size {
    invariant sets_state(@entries, old @entries, id, old state)
    invariant is_partly_linked(@entries, id, 0, mention)

    target = @entries[id].uses[mention].target
    @entries[id].uses[mention].position = u32(@entries[target].dependents.size)
    @entries[target].dependents.push(Dependent { user: id, mention: u32(mention) })
  }
}

// The rest of this file is for claims, and speaks of definitions by their names.

pub spec fn Definitions.body_of(self, name: Str) -> Body? { @entries.get(try @ids.get(name))?.body }

// The identity that's remembered for a name, if it's up to date.
pub spec fn Definitions.known(self, name: Str) -> Identity? {
  entry = try @entries.get(try @ids.get(name))
  if entry.state is :current(identity) { identity } else { none }
}

spec fn Definitions.uses_of(self, name: Str) -> [Use] {
  id = @ids.get(name) else return []
  @entries.get(id)?.uses else []
}

spec fn Definitions.name_of(self, use: Use) -> Text? { @entries.get(use.target)?.name }

// Whether these are the names that a definition mentions, in order.
pub spec fn Definitions.mentions_are(self, name: Str, mentions: [Str]) -> Bool {
  uses = @uses_of(name)
  uses.size == mentions.size
    and every at in 0..uses.size { @name_of(uses[at]) is some(found) and found == mentions[at] }
}

pub spec fn Definitions.has_definition(self, name: Str, flat: Flattened) -> Bool {
  @body_of(name) is some(body) and body == flat.body and @mentions_are(name, flat.mentions)
}

pub spec fn Definitions.is_defined_as_in(self, other: Definitions, name: Str) -> Bool {
  ours = @uses_of(name)
  theirs = other.uses_of(name)
  identical(@body_of(name), other.body_of(name))
    and ours.size == theirs.size
    and every at in 0..ours.size { @name_of(ours[at]) == other.name_of(theirs[at]) }
}

// Each name is defined as in `other`, or else as it was before.
pub spec fn Definitions.has_taken_in(self, other: Definitions, before: Definitions) -> Bool {
  @has_all_of(other) and every name: Text {
    if other.body_of(name) is none { @is_defined_as_in(before, name) }
  }
}

pub spec fn Definitions.has_all_of(self, other: Definitions) -> Bool {
  every name: Text {
    if other.body_of(name) is not none { @is_defined_as_in(other, name) }
  }
}

// Each name that `other` defines is defined the same here, or has the identity that's kept here.
pub spec fn Definitions.bears_out(self, other: Definitions) -> Bool {
  every name: Text {
    if other.body_of(name) is not none {
      @is_defined_as_in(other, name) or other.is_hashed_as_in(self, name)
    }
  }
}

pub spec fn Definitions.is_hashed_as_in(self, other: Definitions, name: Str) -> Bool {
  other.known(name) is not none and identical(@known(name), other.known(name))
}

pub spec fn Definitions.is_gap_for(self, other: Definitions, name: Str) -> Bool {
  @body_of(name) is none and other.body_of(name) is not none
}

pub spec fn Definitions.has_no_gap_for(self, other: Definitions) -> Bool {
  every name: Text { not @is_gap_for(other, name) }
}

// Each gap is now defined as in `other`, and every other name as it was before.
pub spec fn Definitions.has_filled_gaps(self, other: Definitions, before: Definitions) -> Bool {
  every name: Text {
    if before.is_gap_for(other, name) {
      @is_defined_as_in(other, name)
    } else {
      @is_defined_as_in(before, name)
    }
  }
}

pub spec fn Definitions.is_conflict(self, other: Definitions, name: Str) -> Bool {
  @body_of(name) is not none
    and other.body_of(name) is not none
    and not @is_defined_as_in(other, name)
}

// The names rise strictly, so none is there twice.
pub spec fn are_in_order(names: [Text]) -> Bool {
  every second in 0..names.size {
    every first in 0..second { names[first] < names[second] }
  }
}

// After several edits, a type has its old identity if all that it reached is defined as it was, and
// otherwise has none.
pub spec fn Definitions.keeps_hash_if_unchanged(self, before: Definitions, name: Str) -> Bool {
  identical(@known(name), if @is_unchanged_from(before, name) { before.known(name) } else { none })
}

spec fn Definitions.is_unchanged_from(self, before: Definitions, root: Str) -> Bool {
  every name: Text {
    if before.reaches(root, name) { @is_defined_as_in(before, name) }
  }
}

// Whether one name is the other, or leads to it by any number of mentions.
pub spec fn Definitions.reaches(self, from: Str, to: Str) -> Bool {
  from == to
    or (@ids.get(from) is some(start)
      and @ids.get(to) is some(end)
      and depends_on(@entries, start, end))
}

// What an edit to one name does: no other definition changes, a type that can't reach it keeps its
// identity, and no type that does reach it is still taken to be up to date.
pub spec fn Definitions.is_after_edit(self, before: Definitions, edited: Str) -> Bool {
  every name: Text {
    (name == edited or @is_defined_as_in(before, name))
      and (before.reaches(name, edited) or identical(@known(name), before.known(name)))
      and (@known(name) is none
        or (identical(@known(name), before.known(name)) and not @reaches(name, edited)))
  }
}
