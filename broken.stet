// Lists the names that don't stand for a type.
//
// It reads only the definitions, and not what a refresh has remembered of them, so a list can't
// depend on earlier calls. It keeps its marks in sets, so what it doesn't reach costs nothing.
part proofs/broken

import ./definitions { Definitions, Id }
import ./listing
import ./paths
import ./types { Unresolved }

pub fn of_type(all: Definitions, name: Str) -> List<Unresolved> {
  proved require all.is_sound()
  claim every problem: Unresolved { result.has(problem) == is_problem_of(all, name, problem) }
  claim listing.are_in_order(names_in(result))

  id = all.ids.get(name) else return [:undefined(name)]
  reached_from(all, [id])
}

pub fn of_schema(all: Definitions) -> List<Unresolved> {
  proved require all.is_sound()
  claim every problem: Unresolved { result.has(problem) == is_problem_of_any(all, problem) }
  claim listing.are_in_order(names_in(result))

  defined = listing.defined(all)
  prove every problem: Unresolved {
    is_problem_from(all, defined, problem) == is_problem_of_any(all, problem)
  } by {
    defined_reach_all(all, defined, problem)
  }

  reached_from(all, defined)
}

fn reached_from(all: Definitions, starts: [Id]) -> List<Unresolved> {
  proved require all.is_sound() and every start in starts { all.is_listed(start) }
  claim every problem: Unresolved { result.has(problem) == is_problem_from(all, starts, problem) }
  claim listing.are_in_order(names_in(result))

  reached = listing.reached(all, starts)
  looped = alias_loops(all, reached)
  unsorted = reached.filter(id => all.entries[id].body is none or looped.has(id))
  culprits = listing.sorted_by_name(all, unsorted)
  problems = culprits.map(id => all.problem(id))
  proof culprits_give_problems(all, starts, culprits, problems)
  problems
}

// Returns every name on the alias loops that these lead to through nothing but aliases.
//
// A walk stops at an alias that has been passed, so each is followed only once. If it was passed on
// this same walk, then it and those after it are a loop.
fn alias_loops(all: Definitions, starts: [Id]) -> Set<Id> {
  claim every id in result { is_on_loop(all, id) }
  claim every id in starts {
    if is_on_loop(all, id) { result.has(id) }
  }

  var passed = Set<Id>(), looped = Set<Id>()
  for done, start in starts {
    invariant are_finished(all, passed, passed.size)
    invariant every other in starts[..done] { is_finished(all, passed, passed.size, other) }
    invariant every other: Id {
      looped.has(other) == (passed.has(other) and is_on_loop(all, other))
    }

    spec earlier = passed
    first = passed.size
    var id = start
    while alias_target(all, id) is some(next) and not passed.has(id) {
      invariant is_walk(all, passed, first, id) and (id == start or passed.has(start))
      invariant every other: Id { earlier.has(other) == is_among(passed, 0, first, other) }

      passed.add(id)
      id = next
    }

    proof walk_finds_loop(all, passed, first, id)
    spec known = looped
    if passed.position(id) is some(met) and met >= first {
      for at in met..passed.size {
        invariant every other: Id {
          looped.has(other) == (known.has(other) or is_among(passed, met, at, other))
        }

        looped.add(passed.key_at(at))
      }
    }
  }

  looped
}

// Returns none for a name that's undefined, or isn't an alias.
fn alias_target(all: Definitions, id: Id) -> Id? {
  claim result == paths.target_at(all, id, 0)

  body = try all.entries[id].body
  :reference(mention) = body.parts[0].form else return none
  all.entries[id].uses[mention].target
}

// The rest of this file is for claims.

// Whether a type reaches the name in a problem, and the problem is true of that name.
pub spec fn is_problem_of(all: Definitions, name: Str, problem: Unresolved) -> Bool {
  all.reaches(name, name_in(problem)) and is_true(all, problem)
}

pub spec fn is_problem_of_any(all: Definitions, problem: Unresolved) -> Bool {
  any name: Text {
    all.body_of(name) is not none and is_problem_of(all, name, problem)
  }
}

pub spec fn names_in(problems: [Unresolved]) -> [Text] { problems.map(problem => name_in(problem)) }

spec fn name_in(problem: Unresolved) -> Str {
  match problem {
    :undefined(name) | :alias_loop(name) => name
  }
}

spec fn is_true(all: Definitions, problem: Unresolved) -> Bool {
  match problem {
    :undefined(name) => all.body_of(name) is none
    :alias_loop(name) => all.ids.get(name) is some(id) and is_on_loop(all, id)
  }
}

// Whether a name leads back to itself through one or more aliases.
spec fn is_on_loop(all: Definitions, id: Id) -> Bool {
  opaque

  any steps: Steps {
    steps.count > 0 and after_aliases(all, id, steps.count) == id
  }
}

spec data Steps { count: Int }

spec fn after_aliases(all: Definitions, id: Id, steps: Int) -> Id? {
  decreases steps

  if steps <= 0 { return id }
  after_aliases(all, try paths.target_at(all, id, 0), steps - 1)
}
