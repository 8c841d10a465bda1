// Brings a definition up to date, by hashing the stale ones that it reaches, the deepest first.
//
// This is Tarjan's search for strongly connected components. It stops at current definitions, so
// its cost doesn't depend on the size of the schema, and it keeps its own stack, so any depth will
// do.
import ./body { Body }
import ./definitions { Definitions, Id }
import ./group { Group }
import ./types { Unresolved }

pub type Refresher {
  pub readonly hashed_count: Int = 0,
  stack: List<Id> = [],  // These are the open definitions.
  visits: List<Visit> = [],
  group: Group = Group.new(),
}

// `lowest` is the lowest position on the stack that this definition is known to reach.
data Visit { position: u32, lowest: u32, next_use: u32 = 0 }

pub fn Refresher.new() -> Refresher { Refresher {} }

// If it fails, the groups that it had finished stay current, and the rest are stale.
pub fn Refresher.refresh(edit self, edit all: Definitions, start: Id) fails Unresolved {
  if all.entries[start].state is :current(_) { return }

  @search(edit all, start) catch problem {
    while @stack.pop() is some(id) { all.abandon(id) }
    @visits.clear()
    fail problem
  }
}

fn Refresher.search(edit self, edit all: Definitions, start: Id) fails Unresolved {
  @enter(edit all, start)
  while edit @visits.last() is some(visit) {
    if all.entries[@stack[visit.position]].uses.get(visit.next_use) is some(use) {
      target = use.target
      visit.next_use += 1
      match all.entries[target].state {
        :stale => @enter(edit all, target)
        :open(position) => visit.lowest = min(visit.lowest, position)
        :current(_) => {}
      }
    } else {
      Visit { position, lowest, .. } = visit
      @visits.pop()
      if edit @visits.last() is some(caller) { caller.lowest = min(caller.lowest, lowest) }
      if lowest == position { @hash_group(edit all, position) }
    }
  }
}

fn Refresher.enter(edit self, edit all: Definitions, id: Id) fails Unresolved {
  _ = all.body(id)
  position = u32(@stack.size)
  all.open(id, position)
  @stack.push(id)
  @visits.push(Visit { position, lowest: position })
}

// Hashes the definitions from `base` to the top of the stack, and takes them off it.
fn Refresher.hash_group(edit self, edit all: Definitions, base: u32) fails Unresolved {
  @group.clear()
  for id in @stack[base..] {
    @group.add(all.body(id), mention => {
      match all.entries[all.entries[id].uses[mention].target].state {
        :current(identity) => :known(identity)
        :open(position) => :peer(position - base)
        :stale => panic("the search has followed every reference")
      }
    })
  }

  if @group.has_loop() {
    var bodies = List<read Body>()
    for id in @stack[base..] { bodies.push(all.body(id)) }
    @group.close_loop(bodies)
  }

  for peer, id in @stack[base..] {
    all.finish(id, @group.identity(peer) else fail :alias_loop(all.entries[id].name))
  }

  @hashed_count += @stack.size - base
  @stack.truncate(base)
}
