// Keeps track of which definitions have been hashed, and discards the hashes that an edit reaches.
part of definitions

// The two ends of a reference know each other's positions, so that it can be unlinked without a
// search. Only settled definitions are listed as dependents, so an edit never visits a stale one.
pub data Dependent { user: Id, mention: u32 }

// A definition that's current or broken is settled, and stays so until an edit that it reaches.
// Whatever a current one refers to is current too, but a broken one may refer to stale ones.
pub type State =
  | stale
  | open(u32)  // It's being hashed, and is at this position on the search's stack.
  | current(Identity)
  | broken(Id)  // It reaches this name, which is undefined or is an alias for itself.

pub fn Definitions.identity(self, id: Id) -> read Identity? {
  if @entries[id].state is :current(identity) { identity } else { none }
}

// Makes a definition stale, along with the settled ones that depend on it and no others. One that's
// stale already may still have broken dependents.
fn Definitions.invalidate(edit self, start: Id) {
  proved require is_linked(@entries) and is_closed(@entries)
  proved require @entries.get(start)?.state is not some(:open(_))
  claim is_linked(@entries) and is_closed(@entries) and has_same_graph(@entries, old @entries)
  claim @entries[start].state is :stale
  claim if (old @entries)[start].state is :stale and (old @entries)[start].dependents.is_empty() {
    identical(self, old self)
  }

  claim every id in 0..@entries.size { is_kept_or_stale(@entries, old @entries, start, id) }

  proof depends_on_itself(@entries, start)
  if @entries[start].state is not :stale { @make_stale(start) }
  if @entries[start].dependents.is_empty() { return }

  var waiting: List<Id> = [start]
  while waiting.pop() is some(id) {
    invariant is_spreading(@entries, old @entries, start, waiting)

    while @entries[id].dependents.last()?.user is some(user) {
      invariant is_spreading(@entries, old @entries, start, waiting + [id])

      proof one_step_further(old @entries, user, id, start)
      @make_stale(user)
      waiting.push(user)
    }
  }
}

fn Definitions.make_stale(edit self, id: Id) {
  proved require is_linked(@entries) and id < @entries.size and is_settled(@entries[id].state)
  claim is_linked(@entries) and sets_state(@entries, old @entries, id, :stale)

  @entries[id].state = :stale
  for mention in 0..@entries[id].uses.size {
    invariant is_partly_linked(@entries, id, mention, @entries[id].uses.size)

    Use { target, position } = @entries[id].uses[mention]
    @entries[target].dependents.swap_remove(position)
    if @entries[target].dependents.get(position) is some(moved) {
      @entries[moved.user].uses[moved.mention].position = position
    }
  }
}

pub fn Definitions.open(edit self, id: Id, position: u32) {
  proved require is_linked(@entries) and id < @entries.size and @entries[id].state is :stale
  claim is_linked(@entries) and sets_state(@entries, old @entries, id, :open(position))

  @entries[id].state = :open(position)
}

pub fn Definitions.settle(edit self, id: Id, take state: State) {
  proved require is_linked(@entries) and id < @entries.size
  proved require not is_settled(@entries[id].state) and is_settled(state)
  claim is_linked(@entries) and sets_state(@entries, old @entries, id, old state)

  @entries[id].state = state
  for mention in 0..@entries[id].uses.size {
    invariant sets_state(@entries, old @entries, id, old state)
    invariant is_partly_linked(@entries, id, 0, mention)

    target = @entries[id].uses[mention].target
    @entries[id].uses[mention].position = u32(@entries[target].dependents.size)
    @entries[target].dependents.push(Dependent { user: id, mention: u32(mention) })
  }
}
