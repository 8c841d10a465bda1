// Brings a definition up to date, by hashing the stale ones that it reaches, the deepest first.
//
// This is Tarjan's search for strongly connected components. It stops at current definitions, so
// its cost doesn't depend on the size of the schema, and it keeps its own stack, so any depth will
// do. It stops at broken ones too, so asking about each of the types that reach a broken name
// doesn't search them all again.
part proofs/refresh

import ./body { Body }
import ./definitions { Definitions, Entry, Id, State }
import ./fingerprint { Fingerprint }
import ./group { Group }
import ./types { Unresolved }

pub type Refresher {
  pub readonly hashed_count: Int = 0,
  stack: List<Id> = [],  // These are the open definitions.
  visits: List<Visit> = [],
  group: Group = Group.new(),
}

// `lowest` is the lowest position on the stack that this definition is known to reach.
data Visit { position: u32, lowest: u32, next_use: u32 = 0 }

// The search has met a name that's undefined, or is an alias for itself.
data Broken { culprit: Id }

pub fn Refresher.new() -> Refresher {
  claim result.is_idle()

  Refresher {}
}

// Brings a definition up to date, and returns its fingerprint. If it fails, the groups that it had
// finished stay current, and the open ones are broken, since each of those reaches the place where
// it stopped.
pub fn Refresher.fingerprint(edit self, edit all: Definitions, start: Id) -> Fingerprint
    fails Unresolved {
  proved require @is_idle() and all.can_be_hashed()
  claim @is_idle() and all.can_be_hashed() and all.has_same_names(old all)
  claim @only_hashes_stale(old self, all.entries, old all.entries)
  claim succeeds == definitions.is_current(all.entries, start)
  claim if succeeds {
    all.entries[start].state is :current(known) and fingerprint.is_of(result, known)
  }

  claim if definitions.is_current(old all.entries, start) {
    identical(all, old all) and identical(self, old self)
  }

  @search(edit all, start) catch Broken { culprit } {
    while @stack.pop() is some(id) {
      invariant @is_under_way(old self, all, old all)

      spec before = all.entries
      all.settle(id, :broken(culprit))
      proof count_follows_state(all.entries, before, id, :broken(culprit))
    }

    @visits.clear()
    proof definitions.same_graph_is_tidy(all, old all)
    fail all.problem(culprit)
  }

  fingerprint.of(all.identity(start) else panic("a search leaves its definition current"))
}

fn Refresher.search(edit self, edit all: Definitions, start: Id) fails Broken {
  proved require @is_idle() and is_stacked([], all.entries) and definitions.is_closed(all.entries)
  claim @is_under_way(old self, all, old all)
  claim succeeds == definitions.is_current(all.entries, start) and if succeeds { @is_idle() }
  claim if definitions.is_current(old all.entries, start) {
    identical(all, old all) and identical(self, old self)
  }

  @follow(edit all, start)
  while edit @visits.last() is some(visit) {
    invariant @is_under_way(old self, all, old all)
    invariant are_in_order(@visits, @stack.size) and are_explored(@visits, @stack, all.entries)
    invariant if @stack.is_empty() {
      definitions.is_current(all.entries, start)
    } else {
      @stack[0] == start
    }

    if all.entries[@stack[visit.position]].uses.get(visit.next_use) is some(use) {
      target = use.target
      visit.next_use += 1
      if all.entries[target].state is :open(position) {
        visit.lowest = min(visit.lowest, position)
      } else {
        @follow(edit all, target)
      }
    } else {
      Visit { position, lowest, .. } = visit
      @visits.pop()
      if edit @visits.last() is some(caller) { caller.lowest = min(caller.lowest, lowest) }
      if lowest == position { @hash_group(edit all, position) }
    }
  }
}

// Starts a visit to a definition, unless it has been reached already.
fn Refresher.follow(edit self, edit all: Definitions, id: Id) fails Broken {
  proved require is_stacked(@stack, all.entries)
  claim is_stacked(@stack, all.entries)
    and all.has_same_names(old all)
    and @hashed_count == old @hashed_count
  claim id < all.entries.size and current_count(all.entries) == current_count(old all.entries)
  claim if succeeds and (old all.entries)[id].state is :stale {
    definitions.sets_state(all.entries, old all.entries, id, :open(u32(old @stack.size)))
      and @stack == old @stack + [id]
      and @visits
        == old @visits + [Visit { position: u32(old @stack.size), lowest: u32(old @stack.size) }]
  } else {
    identical(all, old all)
      and identical(self, old self)
      and succeeds == (all.entries[id].state is :current(_) | :open(_))
  }

  match all.entries[id].state {
    :current(_) | :open(_) => return
    :broken(culprit) => fail Broken { culprit }
    :stale => if all.entries[id].body is none { fail Broken { culprit: id } }
  }

  position = u32(@stack.size)
  all.open(id, position)
  @stack.push(id)
  @visits.push(Visit { position, lowest: position })
}

// Hashes the definitions from `base` to the top of the stack, and takes them off it.
fn Refresher.hash_group(edit self, edit all: Definitions, base: u32) fails Broken {
  proved require is_stacked(@stack, all.entries) and base < @stack.size
  claim is_stacked(@stack, all.entries)
    and all.has_same_names(old all)
    and identical(@visits, old @visits)
  claim @only_hashes_stale(old self, all.entries, old all.entries)
  claim if fails { identical(all, old all) and identical(@stack, old @stack) }
  claim if succeeds {
    @stack == (old @stack)[..base]
      and has_finished(all.entries, old all.entries, base, old @stack.size)
  }

  @group.clear()
  for id in @stack[base..] {
    @group.add(open_body(all, id), mention => {
      match all.entries[all.entries[id].uses[mention].target].state {
        :current(identity) => :known(identity)
        :open(position) => :peer(position - base)
        :stale | :broken(_) => panic("the search has followed every reference")
      }
    })
  }

  if @group.has_loop() {
    var bodies = List<read Body>()
    for id in @stack[base..] { bodies.push(open_body(all, id)) }
    @group.close_loop(bodies)
  }

  // A circle of aliases is a whole group, and none of them has an identity.
  if @group.identity(0) is none { fail Broken { culprit: @stack[base] } }

  for peer, id in @stack[base..] {
    invariant current_count(all.entries) == current_count(old all.entries) + peer

    spec before = all.entries
    all.settle(id, :current(@group.identity(peer) else panic("a group is hashed as a whole")))
    proof count_follows_state(all.entries, before, id, all.entries[id].state)
  }

  @hashed_count += @stack.size - base
  @stack.truncate(base)
}

// What was up to date or undefined is left alone, and the count goes up by one for each other
// that's now current.
pub spec fn Refresher.only_hashes_stale(
  self,
  earlier: Refresher,
  now: [Entry],
  before: [Entry],
) -> Bool {
  now.size == before.size
    and (every id in 0..before.size {
      if before[id].state is :current(_) or before[id].body is none {
        identical(now[id].state, before[id].state)
      }
    })
    and @hashed_count - earlier.hashed_count == current_count(now) - current_count(before)
}

pub spec fn current_count(entries: [Entry]) -> Int {
  entries.count(entry => entry.state is :current(_))
}

fn open_body(all: Definitions, id: Id) -> read Body {
  all.entries[id].body else panic("only a name that's defined is opened")
}
