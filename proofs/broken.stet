// Why a list has just the problems that are reached, and the walks along aliases find just what's
// on a loop.
part of broken

spec fn is_problem_from(all: Definitions, starts: [Id], problem: Unresolved) -> Bool {
  all.ids.get(name_in(problem)) is some(id)
    and listing.is_reached(all.entries, starts, id)
    and is_true(all, problem)
}

proof fn defined_reach_all(all: Definitions, defined: [Id], problem: Unresolved) {
  require every name, id in all.ids { id < all.entries.size and all.entries[id].name == name }
  require every id in defined { all.is_listed(id) and all.entries[id].body is not none }
  require every _, id in all.ids { all.entries[id].body is none or defined.has(id) }
  claim is_problem_from(all, defined, problem) == is_problem_of_any(all, problem)
}

proof fn culprits_give_problems(
  all: Definitions,
  starts: [Id],
  culprits: [Id],
  problems: [Unresolved],
) {
  require every name, id in all.ids { id < all.entries.size and all.entries[id].name == name }
  require every id in culprits { all.is_listed(id) }
  require every _, id in all.ids {
    culprits.has(id)
      == (listing.is_reached(all.entries, starts, id)
        and (all.entries[id].body is none or is_on_loop(all, id)))
  }

  require problems.size == culprits.size
  require every at, id in culprits {
    name_in(problems[at]) == all.entries[id].name
      and (problems[at] is :undefined(_)) == (all.entries[id].body is none)
  }

  claim every problem: Unresolved {
    problems.has(problem) == is_problem_from(all, starts, problem)
  }
}

spec fn is_among(passed: Set<Id>, start: Int, end: Int, id: Id) -> Bool {
  passed.position(id) is some(at) and start <= at < end
}

// A name isn't an alias, or is one of the first `count` that were passed.
spec fn is_finished(all: Definitions, passed: Set<Id>, count: Int, id: Id) -> Bool {
  paths.target_at(all, id, 0) is none or is_among(passed, 0, count, id)
}

// The first `count` aliases lead to no others.
spec fn are_finished(all: Definitions, passed: Set<Id>, count: Int) -> Bool {
  0 <= count <= passed.size and every at in 0..count {
    paths.target_at(all, passed.key_at(at), 0) is some(next)
      and is_finished(all, passed, count, next)
  }
}

// From position `first` on, each alias leads to the next, and the last one to `end`.
spec fn is_walk(all: Definitions, passed: Set<Id>, first: Int, end: Id) -> Bool {
  are_finished(all, passed, first) and every at in first..passed.size {
    paths.target_at(all, passed.key_at(at), 0) == on_walk(passed, end, at + 1)
  }
}

spec fn on_walk(passed: Set<Id>, end: Id, at: Int) -> Id {
  if 0 <= at < passed.size { passed.key_at(at) } else { end }
}

// Where a walk met itself, or else its end.
spec fn loop_start(passed: Set<Id>, first: Int, end: Id) -> Int {
  if passed.position(end) is some(met) and met >= first { met } else { passed.size }
}

proof fn walk_finds_loop(all: Definitions, passed: Set<Id>, first: Int, end: Id) {
  require is_walk(all, passed, first, end), is_finished(all, passed, passed.size, end)
  claim every at in first..passed.size {
    is_on_loop(all, passed.key_at(at)) == (at >= loop_start(passed, first, end))
  }

  met = loop_start(passed, first, end)

  // Going on to the end, and then from where the walk met itself, is once round the loop.
  prove every at in met..passed.size { is_on_loop(all, passed.key_at(at)) } by {
    follows_walk(all, passed, first, end, at, passed.size, at - met)
    follows_walk(all, passed, first, end, met, at, 0)
  }

  prove every at in first..met {
    every steps: Steps {
      if steps.count > 0 {
        after_aliases(all, passed.key_at(at), steps.count) != passed.key_at(at)
      }
    }
  } by {
    never_comes_back(all, passed, first, end, at, on_walk(passed, end, at + 1), steps.count - 1)
  }
}

proof fn follows_walk(
  all: Definitions,
  passed: Set<Id>,
  first: Int,
  end: Id,
  from: Int,
  to: Int,
  further: Int,
) {
  require is_walk(all, passed, first, end), first <= from <= to <= passed.size, further >= 0
  decreases to - from
  claim after_aliases(all, on_walk(passed, end, from), to - from + further)
    == after_aliases(all, on_walk(passed, end, to), further)

  if from < to { follows_walk(all, passed, first, end, from + 1, to, further) }
}

// Nothing else that has been passed leads into the part of a walk that's before its loop.
proof fn never_comes_back(
  all: Definitions,
  passed: Set<Id>,
  first: Int,
  end: Id,
  at: Int,
  from: Id,
  steps: Int,
) {
  require is_walk(all, passed, first, end), is_finished(all, passed, passed.size, end)
  require first <= at < loop_start(passed, first, end)
  require is_finished(all, passed, passed.size, from), not is_among(passed, first, at + 1, from)
  decreases steps
  claim after_aliases(all, from, steps) != passed.key_at(at)

  if steps > 0 and paths.target_at(all, from, 0) is some(next) {
    never_comes_back(all, passed, first, end, at, next, steps - 1)
  }
}
