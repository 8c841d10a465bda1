// Why a group is only finished when all that it refers to is current, or is in the group.
part of refresh

pub spec fn Refresher.is_idle(self) -> Bool { @stack.is_empty() and @visits.is_empty() }

// The stack has just the open definitions, and each knows its position.
spec fn is_stacked(stack: [Id], entries: [Entry]) -> Bool {
  definitions.is_linked(entries)
    and (every entry in entries { entry.state is not :open(_) or entry.body is not none })
    and (every at in 0..stack.size {
      stack[at] < entries.size and entries[stack[at]].state is :open(position) and position == at
    })
    and every id in 0..entries.size {
      if entries[id].state is :open(position) { position < stack.size and stack[position] == id }
    }
}

spec fn Refresher.is_under_way(
  self,
  earlier: Refresher,
  now: Definitions,
  before: Definitions,
) -> Bool {
  is_stacked(@stack, now.entries)
    and definitions.is_closed(now.entries)
    and now.has_same_names(before)
    and @only_hashes_stale(earlier, now.entries, before.entries)
}

spec fn are_in_order(visits: [Visit], stack_size: Int) -> Bool {
  (if visits.is_empty() { stack_size == 0 } else { visits[0].position == 0 })
    and (every visit in visits { visit.lowest <= visit.position < stack_size })
    and every second in 0..visits.size {
      every first in 0..second { visits[first].position < visits[second].position }
    }
}

// A visit answers for the stack from its own position up to the next visit's. Each use that has
// been followed from there leads to a current definition, or to an open one no lower than `lowest`.
spec fn are_explored(visits: [Visit], stack: [Id], entries: [Entry]) -> Bool {
  every at in 0..visits.size {
    is_explored(
      visits[at],
      if at + 1 < visits.size { Int(visits[at + 1].position) } else { stack.size },
      stack,
      entries,
    )
  }
}

spec fn is_explored(visit: Visit, end: Int, stack: [Id], entries: [Entry]) -> Bool {
  end <= stack.size and every at in visit.position..end {
    stack[at] < entries.size and every mention in 0..entries[stack[at]].uses.size {
      if at > visit.position or mention < visit.next_use {
        is_no_lower(entries, entries[stack[at]].uses[mention].target, visit.lowest)
      }
    }
  }
}

spec fn is_no_lower(entries: [Entry], id: Id, lowest: Int) -> Bool {
  definitions.is_current(entries, id)
    or (id < entries.size and entries[id].state is :open(position) and position >= lowest)
}

// The definitions that were open at these positions are current, and the rest are as they were.
spec fn has_finished(now: [Entry], before: [Entry], start: Int, end: Int) -> Bool {
  now.size == before.size and every id in 0..now.size {
    if before[id].state is :open(position) and start <= position < end {
      now[id].state is :current(_)
    } else {
      identical(now[id].state, before[id].state)
    }
  }
}

proof fn count_follows_state(now: [Entry], before: [Entry], id: Id, state: State) {
  require id < before.size and definitions.sets_state(now, before, id, state)
  require before[id].state is not :current(_)
  claim current_count(now) == current_count(before) + if state is :current(_) { 1 } else { 0 }
}
