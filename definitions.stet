// The named definitions, the references between them, and the identities that are up to date.
import ./body { Body, Flattened }
import ./identity { Identity }
import ./types { Unresolved }

// A position in `Definitions.entries`.
pub type Id = u32

pub type Definitions {
  pub readonly ids: Map<Text, Id> = Map(),
  pub readonly entries: List<Entry> = [],
}

// A name has an entry as soon as it's mentioned, and a body once it's defined.
pub data Entry {
  name: Text,
  body: Body? = none,
  uses: List<Use> = [],  // There's one for each of the body's mentions.
  state: State = :stale,
}

pub data Use { target: Id }

// Whatever a current definition refers to is current too.
pub type State =
  | stale
  | open(u32)  // It's being hashed, and is at this position on the search's stack.
  | current(Identity)

pub fn Definitions.new() -> Definitions { Definitions {} }

pub fn Definitions.id(self, name: Str) -> Id fails Unresolved {
  @ids.get(name) else fail :undefined(name)
}

pub fn Definitions.body(self, id: Id) -> read Body fails Unresolved {
  @entries[id].body else fail :undefined(@entries[id].name)
}

pub fn Definitions.identity(self, id: Id) -> read Identity? {
  if @entries[id].state is :current(identity) { identity } else { none }
}

pub fn Definitions.define(edit self, name: Str, take flat: Flattened) {
  id = @intern(name)
  uses = flat.mentions.map(mention => Use { target: @intern(mention) })
  for edit entry in @entries { entry.state = :stale }
  @entries[id].body = take flat.body
  @entries[id].uses = uses
}

fn Definitions.intern(edit self, name: Str) -> Id {
  id = @ids.get_or_insert(name, u32(@entries.size))
  if id == @entries.size { @entries.push(Entry { name }) }
  id
}

pub fn Definitions.open(edit self, id: Id, position: u32) { @entries[id].state = :open(position) }

pub fn Definitions.abandon(edit self, id: Id) { @entries[id].state = :stale }

pub fn Definitions.finish(edit self, id: Id, take identity: Identity) {
  @entries[id].state = :current(identity)
}
