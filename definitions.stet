// The named definitions, the references between them, and the identities that are up to date.
import ./body { Body, Flattened }
import ./identity { Identity }
import ./types { Unresolved }

// A position in `Definitions.entries`.
pub type Id = u32

pub type Definitions {
  pub readonly ids: Map<Text, Id> = Map(),
  pub readonly entries: List<Entry> = [],
  vacant: List<Id> = [],
}

// A name has an entry for as long as it's defined or mentioned, and a body while it's defined.
pub data Entry {
  name: Text,
  body: Body? = none,
  uses: List<Use> = [],  // There's one for each of the body's mentions.
  mention_count: u32 = 0,
  dependents: List<Dependent> = [],
  state: State = :stale,
}

// The two ends of a reference know each other's positions, so that it can be unlinked without a
// search. Only settled definitions are listed as dependents, so an edit never visits a stale one.
pub data Use { target: Id, position: u32 = 0 }
pub data Dependent { user: Id, mention: u32 }

// A definition that's current or broken is settled, and stays so until an edit that it reaches.
// Whatever a current one refers to is current too, but a broken one may refer to stale ones.
pub type State =
  | stale
  | open(u32)  // It's being hashed, and is at this position on the search's stack.
  | current(Identity)
  | broken(Id)  // It reaches this name, which is undefined or is an alias for itself.

pub fn Definitions.new() -> Definitions { Definitions {} }

pub fn Definitions.id(self, name: Str) -> Id fails Unresolved {
  @ids.get(name) else fail :undefined(name)
}

pub fn Definitions.body(self, id: Id) -> read Body fails Unresolved {
  @entries[id].body else fail :undefined(@entries[id].name)
}

pub fn Definitions.identity(self, id: Id) -> read Identity? {
  if @entries[id].state is :current(identity) { identity } else { none }
}

// Says what's wrong with the name that a broken definition reaches.
pub fn Definitions.problem(self, culprit: Id) -> Unresolved {
  entry = @entries[culprit]
  if entry.body is none { :undefined(entry.name) } else { :alias_loop(entry.name) }
}

pub fn Definitions.define(edit self, name: Str, take flat: Flattened) {
  id = @intern(name)
  if @is_defined_as(id, flat) { return }
  @invalidate(id)

  uses = flat.mentions.map(mention => Use { target: @intern(mention) })
  for use in uses { @entries[use.target].mention_count += 1 }
  @entries[id].body = take flat.body
  @replace_uses(id, uses)
}

// Returns false if the name wasn't defined.
pub fn Definitions.remove(edit self, name: Str) -> Bool {
  id = @ids.get(name) else return false
  if @entries[id].body is none { return false }
  @invalidate(id)

  // The body goes last, or a definition that mentions itself would be vacated twice.
  @replace_uses(id, [])
  @entries[id].body = none
  @vacate_if_unused(id)
  true
}

fn Definitions.is_defined_as(self, id: Id, flat: Flattened) -> Bool {
  entry = @entries[id]
  if not (entry.body is some(existing) and existing == flat.body) { return false }
  for mention, use in entry.uses {
    if @entries[use.target].name != flat.mentions[mention] { return false }
  }

  true
}

fn Definitions.intern(edit self, name: Str) -> Id {
  known = @ids.size
  id = @ids.get_or_insert(name, @vacant.last() else u32(@entries.size))
  if @ids.size == known { return id }
  if @vacant.pop() is none { @entries.push(Entry { name }) } else { @entries[id].name = name }
  id
}

fn Definitions.replace_uses(edit self, id: Id, take uses: List<Use>) {
  for use in replace(edit @entries[id].uses, uses) {
    @entries[use.target].mention_count -= 1
    @vacate_if_unused(use.target)
  }
}

fn Definitions.vacate_if_unused(edit self, id: Id) {
  if @entries[id].body is not none or @entries[id].mention_count > 0 { return }
  @ids.swap_remove(@entries[id].name)
  @entries[id] = Entry { name: "" }
  @vacant.push(id)
}

// Makes a definition stale, along with the settled ones that depend on it and no others. One that's
// stale already may still have broken dependents.
fn Definitions.invalidate(edit self, start: Id) {
  if @entries[start].state is not :stale { @make_stale(start) }
  if @entries[start].dependents.is_empty() { return }

  var waiting: List<Id> = [start]
  while waiting.pop() is some(id) {
    while @entries[id].dependents.last()?.user is some(user) {
      @make_stale(user)
      waiting.push(user)
    }
  }
}

fn Definitions.make_stale(edit self, id: Id) {
  @entries[id].state = :stale
  for mention in 0..@entries[id].uses.size {
    Use { target, position } = @entries[id].uses[mention]
    @entries[target].dependents.swap_remove(position)
    if @entries[target].dependents.get(position) is some(moved) {
      @entries[moved.user].uses[moved.mention].position = position
    }
  }
}

pub fn Definitions.open(edit self, id: Id, position: u32) { @entries[id].state = :open(position) }

pub fn Definitions.settle(edit self, id: Id, take state: State) {
  @entries[id].state = state
  for mention in 0..@entries[id].uses.size {
    target = @entries[id].uses[mention].target
    @entries[id].uses[mention].position = u32(@entries[target].dependents.size)
    @entries[target].dependents.push(Dependent { user: id, mention: u32(mention) })
  }
}
