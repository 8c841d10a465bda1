// What holds of the entries between one call and the next.
part of definitions

spec fn is_settled(state: State) -> Bool { state is :current(_) | :broken(_) }

// Each use by a settled definition is listed as a dependent of its target, and nothing else is.
pub spec fn is_linked(entries: [Entry]) -> Bool { is_partly_linked(entries, -1, 0, 0) }

// The same, but that the definition `busy` has just the uses from `start` to `end` listed.
spec fn is_partly_linked(entries: [Entry], busy: Int, start: Int, end: Int) -> Bool {
  (every user in 0..entries.size {
    every mention in 0..entries[user].uses.size {
      Use { target, position } = entries[user].uses[mention]
      target < entries.size
        and if should_list(entries, user, mention, busy, start, end) {
          position < entries[target].dependents.size
            and entries[target].dependents[position].user == user
            and entries[target].dependents[position].mention == mention
        }
    }
  })
    and every target in 0..entries.size {
      every position in 0..entries[target].dependents.size {
        Dependent { user, mention } = entries[target].dependents[position]
        user < entries.size
          and mention < entries[user].uses.size
          and should_list(entries, user, mention, busy, start, end)
          and entries[user].uses[mention].target == target
          and entries[user].uses[mention].position == position
      }
    }
}

spec fn should_list(
  entries: [Entry],
  user: Int,
  mention: Int,
  busy: Int,
  start: Int,
  end: Int,
) -> Bool {
  require 0 <= user < entries.size

  if user == busy { start <= mention < end } else { is_settled(entries[user].state) }
}

pub spec fn is_current(entries: [Entry], id: Int) -> Bool {
  0 <= id < entries.size and entries[id].state is :current(_)
}

// Whatever a current definition refers to is current too.
pub spec fn is_closed(entries: [Entry]) -> Bool {
  every id in 0..entries.size {
    if is_current(entries, id) {
      every use in entries[id].uses { is_current(entries, use.target) }
    }
  }
}

// Only states and the lists of dependents have changed.
pub spec fn has_same_graph(now: [Entry], before: [Entry]) -> Bool {
  now.size == before.size and every id in 0..now.size {
    now[id].name == before[id].name
      and identical(now[id].body, before[id].body)
      and now[id].mention_count == before[id].mention_count
      and now[id].uses.size == before[id].uses.size
      and every at in 0..now[id].uses.size { now[id].uses[at].target == before[id].uses[at].target }
  }
}

pub spec fn sets_state(now: [Entry], before: [Entry], id: Int, state: State) -> Bool {
  has_same_graph(now, before) and every other in 0..now.size {
    identical(now[other].state, if other == id { state } else { before[other].state })
  }
}

spec data Steps { count: Int }

spec fn leads_to(entries: [Entry], from: Int, to: Int, steps: Int) -> Bool {
  decreases steps

  from == to
    or (steps > 0
      and 0 <= from < entries.size
      and any use in entries[from].uses { leads_to(entries, use.target, to, steps - 1) })
}

pub spec fn depends_on(entries: [Entry], from: Int, to: Int) -> Bool {
  opaque

  any steps: Steps {
    steps.count >= 0 and leads_to(entries, from, to, steps.count)
  }
}

proof fn depends_by(entries: [Entry], from: Int, to: Int, steps: Steps) {
  require steps.count >= 0 and leads_to(entries, from, to, steps.count)
  claim depends_on(entries, from, to)
}

pub proof fn depends_on_itself(entries: [Entry], id: Int) { claim depends_on(entries, id, id) }

proof fn one_step_further(entries: [Entry], user: Int, next: Int, to: Int) {
  require 0 <= user < entries.size and any use in entries[user].uses { use.target == next }
  require depends_on(entries, next, to)
  claim depends_on(entries, user, to)

  prove every steps: Steps {
    if steps.count >= 0 and leads_to(entries, next, to, steps.count) {
      depends_on(entries, user, to)
    }
  } by {
    depends_by(entries, user, to, Steps { count: steps.count + 1 })
  }
}

proof fn leads_on(entries: [Entry], from: Int, user: Int, next: Int, steps: Int) {
  require 0 <= user < entries.size and any use in entries[user].uses { use.target == next }
  require steps >= 0 and leads_to(entries, from, user, steps)
  decreases steps
  claim leads_to(entries, from, next, steps + 1)

  if from != user
      and entries[from].uses.first_where(use => leads_to(entries, use.target, user, steps - 1))
        is some(use) {
    leads_on(entries, use.target, user, next, steps - 1)
  }
}

pub proof fn depends_on_next(entries: [Entry], from: Int, user: Int, next: Int) {
  require 0 <= user < entries.size and any use in entries[user].uses { use.target == next }
  require depends_on(entries, from, user)
  claim depends_on(entries, from, next)

  prove every steps: Steps {
    if steps.count >= 0 and leads_to(entries, from, user, steps.count) {
      depends_on(entries, from, next)
    }
  } by {
    leads_on(entries, from, user, next, steps.count)
  }
}

// Whatever one of these refers to is among them too.
pub spec fn have_their_targets(entries: [Entry], ids: [Id]) -> Bool {
  every id in ids {
    if id < entries.size {
      every use in entries[id].uses { ids.has(use.target) }
    }
  }
}

proof fn leads_within(entries: [Entry], ids: [Id], from: Id, to: Id, steps: Int) {
  require have_their_targets(entries, ids), ids.has(from), leads_to(entries, from, to, steps)
  decreases steps
  claim ids.has(to)

  if from != to
      and entries[from].uses.first_where(use => leads_to(entries, use.target, to, steps - 1))
        is some(use) {
    leads_within(entries, ids, use.target, to, steps - 1)
  }
}

pub proof fn depends_within(entries: [Entry], ids: [Id], from: Id, to: Id) {
  require have_their_targets(entries, ids), ids.has(from), depends_on(entries, from, to)
  claim ids.has(to)

  prove every steps: Steps {
    if leads_to(entries, from, to, steps.count) { ids.has(to) }
  } by {
    leads_within(entries, ids, from, to, steps.count)
  }
}

spec fn is_kept_or_stale(now: [Entry], before: [Entry], edited: Int, id: Int) -> Bool {
  require 0 <= id < now.size, now.size == before.size

  identical(now[id].state, before[id].state)
    or (now[id].state is :stale and depends_on(before, id, edited))
}

// An edit is partway through making its dependents stale, and has yet to visit those of `waiting`.
spec fn is_spreading(now: [Entry], before: [Entry], edited: Int, waiting: [Id]) -> Bool {
  is_linked(now)
    and has_same_graph(now, before)
    and 0 <= edited < now.size
    and now[edited].state is :stale
    and (every id in waiting { id < now.size and depends_on(before, id, edited) })
    and (every id in 0..now.size { is_kept_or_stale(now, before, edited, id) })
    and every id in 0..now.size {
      if is_current(now, id) {
        every use in now[id].uses { is_current(now, use.target) or waiting.has(use.target) }
      }
    }
}

proof fn current_leads_to_current(entries: [Entry], from: Int, to: Int, steps: Int) {
  require is_closed(entries), is_current(entries, from), leads_to(entries, from, to, steps)
  decreases steps
  claim is_current(entries, to)

  if from != to
      and entries[from].uses.first_where(use => leads_to(entries, use.target, to, steps - 1))
        is some(use) {
    current_leads_to_current(entries, use.target, to, steps - 1)
  }
}

pub proof fn nothing_hashed_reaches(all: Definitions, unhashed: Str) {
  require is_closed(all.entries), all.known(unhashed) is none
  claim every name: Text {
    if all.known(name) is not none { not all.reaches(name, unhashed) }
  }

  prove every from in 0..all.entries.size {
    every to: Id {
      every steps: Steps {
        if is_current(all.entries, from) and leads_to(all.entries, from, to, steps.count) {
          is_current(all.entries, to)
        }
      }
    }
  } by {
    current_leads_to_current(all.entries, from, to, steps.count)
  }
}

spec fn uses_of(uses: [Use], id: Int) -> Int { uses.count(use => use.target == id) }

spec fn mentions_of(entries: [Entry], id: Int) -> Int {
  opaque

  entries.sum(entry => uses_of(entry.uses, id))
}

pub spec fn Definitions.is_listed(self, id: Int) -> Bool {
  0 <= id < @entries.size and @ids.get(@entries[id].name) is some(found) and found == id
}

// The names, the counts and the vacant entries are in order. `pending` are counted, but aren't in
// an entry.
spec fn Definitions.is_tidy_with(self, pending: [Use]) -> Bool {
  (every name, id in @ids { id < @entries.size and @entries[id].name == name })
    and (every id in 0..@entries.size {
      @is_listed(id) or (@entries[id].body is none and @entries[id].mention_count == 0)
    })
    and (every entry in @entries { entry.body is not none or entry.uses.is_empty() })
    and (every id in @vacant { id < @entries.size and not @is_listed(id) })
    and (every second in 0..@vacant.size {
      every first in 0..second { @vacant[first] != @vacant[second] }
    })
    and (every use in pending { use.target < @entries.size })
    and every id in 0..@entries.size {
      @entries[id].mention_count == mentions_of(@entries, id) + uses_of(pending, id)
    }
}

spec fn Definitions.can_be_hashed_with(self, pending: [Use]) -> Bool {
  @is_tidy_with(pending)
    and is_linked(@entries)
    and is_closed(@entries)
    and every entry in @entries { entry.state is not :open(_) }
}

spec fn Definitions.is_sound_with(self, pending: [Use]) -> Bool {
  @can_be_hashed_with(pending)
    and every entry in @entries { entry.body is not none or entry.state is :stale }
}

// This is all that hashing requires. It lets an undefined name have an identity from elsewhere.
pub spec fn Definitions.can_be_hashed(self) -> Bool { @can_be_hashed_with([]) }

// A schema always meets this, and editing, listing and writing require it. Here an undefined name
// is always stale.
pub spec fn Definitions.is_sound(self) -> Bool { @is_sound_with([]) }

spec fn Definitions.are_uses_of(self, uses: [Use], mentions: [Str]) -> Bool {
  uses.size == mentions.size
    and every at in 0..uses.size { @ids.get(mentions[at]) == uses[at].target }
}

spec fn is_alike(now: Entry, before: Entry) -> Bool {
  identical(now.body, before.body)
    and identical(now.uses, before.uses)
    and identical(now.state, before.state)
}

spec fn Definitions.only_adds_names(self, before: Definitions) -> Bool {
  @entries.size >= before.entries.size
    and (every name, id in before.ids { @ids.get(name) == id })
    and every id in 0..@entries.size {
      if id < before.entries.size {
        is_alike(@entries[id], before.entries[id])
      } else {
        @entries[id].body is none
      }
    }
}

// Names that are neither defined nor mentioned may have gone, and `edited` may have other uses.
spec fn Definitions.only_drops_names(self, before: Definitions, edited: Int) -> Bool {
  @entries.size == before.entries.size
    and (every name, id in @ids { before.ids.get(name) == id })
    and every id in 0..@entries.size {
      identical(@entries[id].body, before.entries[id].body)
        and identical(@entries[id].state, before.entries[id].state)
        and (id == edited or identical(@entries[id].uses, before.entries[id].uses))
    }
}

proof fn uses_are_counted(entries: [Entry]) {
  claim every id: Int { mentions_of(entries, id) >= 0 }
  claim every entry in entries {
    every use in entry.uses { mentions_of(entries, use.target) > 0 }
  }
}

spec fn has_same_targets(now: [Use], before: [Use]) -> Bool {
  now.size == before.size and every at in 0..now.size { now[at].target == before[at].target }
}

proof fn same_counts(now: [Entry], before: [Entry]) {
  require now.size >= before.size
  require every at in 0..now.size {
    has_same_targets(now[at].uses, if at < before.size { before[at].uses } else { [] })
  }

  claim every id: Int { mentions_of(now, id) == mentions_of(before, id) }
}

proof fn counts_follow_uses(now: [Entry], before: [Entry], edited: Int) {
  require 0 <= edited < before.size and now.size == before.size
  require identical(now, before.with_item_at(edited, now[edited]))
  claim every id: Int {
    mentions_of(now, id) + uses_of(before[edited].uses, id)
      == mentions_of(before, id) + uses_of(now[edited].uses, id)
  }
}

pub spec fn Definitions.has_same_names(self, before: Definitions) -> Bool {
  identical(@ids, before.ids)
    and identical(@vacant, before.vacant)
    and has_same_graph(@entries, before.entries)
}

pub proof fn same_graph_is_tidy(now: Definitions, before: Definitions) {
  require before.can_be_hashed() and now.has_same_names(before)
  claim now.is_tidy_with([])

  same_counts(now.entries, before.entries)
}

pub proof fn used_is_listed(all: Definitions) {
  require all.is_tidy_with([]) and is_linked(all.entries)
  claim every entry in all.entries {
    every use in entry.uses { all.is_listed(use.target) }
  }
}

// `widest` is from partway through the edit, when it had the names of both `before` and `now`.
proof fn edit_keeps_the_rest(
  now: Definitions,
  widest: Definitions,
  before: Definitions,
  name: Str,
  edited: Id,
) {
  require now.is_sound(), before.is_sound(), now.entries.size >= before.entries.size
  require every other, id in widest.ids {
    id < widest.entries.size and widest.entries[id].name == other
  }

  require every other, id in now.ids { widest.ids.get(other) == id }
  require every other, id in before.ids { widest.ids.get(other) == id }
  require widest.ids.get(name) == edited,
    edited < now.entries.size,
    now.entries[edited].state is :stale
  require every id in before.entries.size..now.entries.size {
    id == edited or now.entries[id].body is none
  }

  require every id in 0..before.entries.size {
    id == edited
      or (identical(now.entries[id].body, before.entries[id].body)
        and has_same_targets(now.entries[id].uses, before.entries[id].uses))
  }

  require every id in 0..before.entries.size {
    identical(now.entries[id].state, before.entries[id].state)
      or (before.ids.has(name)
        and now.entries[id].state is :stale
        and depends_on(before.entries, id, edited))
  }

  claim now.is_after_edit(before, name)

  used_is_listed(now)
  used_is_listed(before)
  nothing_hashed_reaches(now, name)
  prove every id in 0..before.entries.size {
    if now.is_listed(id) and before.is_listed(id) {
      now.entries[id].name == before.entries[id].name
    }
  }

  prove every other: Text {
    if other != name and (now.body_of(other) is not none or before.body_of(other) is not none) {
      now.ids.get(other) == before.ids.get(other)
    }
  }
}

proof fn same_graph_leads(now: [Entry], before: [Entry], from: Int, to: Int, steps: Int) {
  require has_same_graph(now, before), leads_to(now, from, to, steps)
  decreases steps
  claim leads_to(before, from, to, steps)

  if from != to
      and now[from].uses.find_where(use => leads_to(now, use.target, to, steps - 1)) is some(at) {
    same_graph_leads(now, before, before[from].uses[at].target, to, steps - 1)
  }
}

pub proof fn same_graph_reaches(now: Definitions, before: Definitions, from: Str, to: Str) {
  claim if now.has_same_names(before) and now.reaches(from, to) { before.reaches(from, to) }

  if now.has_same_names(before)
      and now.ids.get(from) is some(start)
      and now.ids.get(to) is some(end) {
    prove every steps: Steps {
      if steps.count >= 0 and leads_to(now.entries, start, end, steps.count) {
        depends_on(before.entries, start, end)
      }
    } by {
      same_graph_leads(now.entries, before.entries, start, end, steps.count)
    }
  }
}

// Each name that a type reaches in both is defined alike in both.
spec fn agree_from(a: Definitions, b: Definitions, root: Str) -> Bool {
  every name: Text {
    if a.reaches(root, name) and b.reaches(root, name) { a.is_defined_as_in(b, name) }
  }
}

proof fn reaches_next(all: Definitions, root: Str, id: Id, at: Int) {
  require all.is_sound(), all.is_listed(id), all.reaches(root, all.entries[id].name)
  require 0 <= at < all.entries[id].uses.size
  claim all.is_listed(all.entries[id].uses[at].target)
  claim all.reaches(root, all.entries[all.entries[id].uses[at].target].name)

  used_is_listed(all)
  depends_on_itself(all.entries, id)
  if all.ids.get(root) is some(start) {
    depends_on_next(all.entries, start, id, all.entries[id].uses[at].target)
  }
}

proof fn agreeing_lead(a: Definitions, b: Definitions, root: Str, from: Id, to: Id, steps: Int) {
  require a.is_sound(), b.is_sound(), agree_from(a, b, root), a.is_listed(from)
  require a.reaches(root, a.entries[from].name), b.reaches(root, a.entries[from].name)
  require leads_to(a.entries, from, to, steps)
  decreases steps
  claim to < a.entries.size and b.reaches(root, a.entries[to].name)

  if from != to
      and a.entries[from].uses.find_where(use => leads_to(a.entries, use.target, to, steps - 1))
        is some(at) {
    reaches_next(a, root, from, at)
    if b.ids.get(a.entries[from].name) is some(twin) { reaches_next(b, root, twin, at) }
    agreeing_lead(a, b, root, a.entries[from].uses[at].target, to, steps - 1)
  }
}

proof fn agreeing_reach(a: Definitions, b: Definitions, root: Str, to: Str) {
  require a.is_sound(), b.is_sound()
  claim if agree_from(a, b, root) and a.reaches(root, to) { b.reaches(root, to) }

  if agree_from(a, b, root) and a.ids.get(root) is some(start) and a.ids.get(to) is some(end) {
    prove every steps: Steps {
      if leads_to(a.entries, start, end, steps.count) { b.reaches(root, to) }
    } by {
      agreeing_lead(a, b, root, start, end, steps.count)
    }
  }
}

// `edited` has just been defined, for the first time since `first`.
pub proof fn one_more_edit(
  now: Definitions,
  before: Definitions,
  first: Definitions,
  edited: Str,
  root: Str,
) {
  require now.is_sound(), before.is_sound(), first.is_sound()
  require before.keeps_hash_if_unchanged(first, root), before.is_defined_as_in(first, edited)
  require identical(now, before)
    or (now.is_after_edit(before, edited) and not now.is_defined_as_in(before, edited))
  claim now.keeps_hash_if_unchanged(first, root)

  agreeing_reach(before, first, root, edited)
  agreeing_reach(first, before, root, edited)
  agreeing_reach(before, now, root, edited)
}
