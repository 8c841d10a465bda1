// Brings a definition up to date, by hashing the stale ones that it reaches, the deepest first.
//
// This is Tarjan's search for strongly connected components. It stops at current definitions, so
// its cost doesn't depend on the size of the schema, and it keeps its own stack, so any depth will
// do. It stops at broken ones too, so asking about each of the types that reach a broken name
// doesn't search them all again.
import ./body { Body }
import ./definitions { Definitions, Id }
import ./group { Group }
import ./types { Unresolved }

pub type Refresher {
  pub readonly hashed_count: Int = 0,
  stack: List<Id> = [],  // These are the open definitions.
  visits: List<Visit> = [],
  group: Group = Group.new(),
}

// `lowest` is the lowest position on the stack that this definition is known to reach.
data Visit { position: u32, lowest: u32, next_use: u32 = 0 }

// The search has met a name that's undefined, or is an alias for itself.
data Broken { culprit: Id }

pub fn Refresher.new() -> Refresher { Refresher {} }

// If it fails, the groups that it had finished stay current, and the open ones are broken, since
// each of those reaches the place where it stopped.
pub fn Refresher.refresh(edit self, edit all: Definitions, start: Id) fails Unresolved {
  @search(edit all, start) catch Broken { culprit } {
    while @stack.pop() is some(id) { all.settle(id, :broken(culprit)) }
    @visits.clear()
    fail all.problem(culprit)
  }
}

fn Refresher.search(edit self, edit all: Definitions, start: Id) fails Broken {
  @follow(edit all, start)
  while edit @visits.last() is some(visit) {
    if all.entries[@stack[visit.position]].uses.get(visit.next_use) is some(use) {
      target = use.target
      visit.next_use += 1
      if all.entries[target].state is :open(position) {
        visit.lowest = min(visit.lowest, position)
      } else {
        @follow(edit all, target)
      }
    } else {
      Visit { position, lowest, .. } = visit
      @visits.pop()
      if edit @visits.last() is some(caller) { caller.lowest = min(caller.lowest, lowest) }
      if lowest == position { @hash_group(edit all, position) }
    }
  }
}

// Starts a visit to a definition, unless it has been reached already.
fn Refresher.follow(edit self, edit all: Definitions, id: Id) fails Broken {
  match all.entries[id].state {
    :current(_) | :open(_) => return
    :broken(culprit) => fail Broken { culprit }
    :stale => if all.entries[id].body is none { fail Broken { culprit: id } }
  }

  position = u32(@stack.size)
  all.open(id, position)
  @stack.push(id)
  @visits.push(Visit { position, lowest: position })
}

// Hashes the definitions from `base` to the top of the stack, and takes them off it.
fn Refresher.hash_group(edit self, edit all: Definitions, base: u32) fails Broken {
  @group.clear()
  for id in @stack[base..] {
    @group.add(open_body(all, id), mention => {
      match all.entries[all.entries[id].uses[mention].target].state {
        :current(identity) => :known(identity)
        :open(position) => :peer(position - base)
        :stale | :broken(_) => panic("the search has followed every reference")
      }
    })
  }

  if @group.has_loop() {
    var bodies = List<read Body>()
    for id in @stack[base..] { bodies.push(open_body(all, id)) }
    @group.close_loop(bodies)
  }

  for peer, id in @stack[base..] {
    all.settle(id, :current(@group.identity(peer) else fail Broken { culprit: id }))
  }

  @hashed_count += @stack.size - base
  @stack.truncate(base)
}

fn open_body(all: Definitions, id: Id) -> read Body {
  all.entries[id].body else panic("only a name that's defined is opened")
}
