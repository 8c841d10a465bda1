// Lists the names that don't stand for a type.
//
// It reads only the definitions, and not what a refresh has remembered of them, so a list can't
// depend on earlier calls. It keeps its marks in sets, so what it doesn't reach costs nothing.
import graph
import ./definitions { Definitions, Id }
import ./types { Unresolved }

pub fn of_type(all: Definitions, name: Str) -> List<Unresolved> {
  id = all.ids.get(name) else return [:undefined(name)]
  reached_from(all, [id])
}

// This goes through the names and not the entries, since any number of those may be vacant.
pub fn of_schema(all: Definitions) -> List<Unresolved> {
  reached_from(all, all.ids.values().filter(id => all.entries[id].body is not none))
}

fn reached_from(all: Definitions, starts: [Id]) -> List<Unresolved> {
  reached = graph.reachable(starts, id => all.entries[id].uses.map(use => use.target)).into_list()
  looped = alias_loops(all, reached)
  var culprits = reached.filter(id => all.entries[id].body is none or looped.has(id))
  culprits.sort_with((a, b) => all.entries[a].name < all.entries[b].name)
  culprits.map(id => all.problem(id))
}

// Returns every name on the alias loops that these lead to through nothing but aliases.
//
// A walk stops at an alias that has been passed, so each is followed only once. If it was passed on
// this same walk, then it and those after it are a loop.
fn alias_loops(all: Definitions, starts: [Id]) -> Set<Id> {
  var passed = Set<Id>(), looped = Set<Id>()
  for start in starts {
    first = passed.size
    var id = start
    while alias_target(all, id) is some(next) and not passed.has(id) {
      passed.add(id)
      id = next
    }

    if passed.position(id) is some(met) and met >= first {
      for at in met..passed.size { looped.add(passed.key_at(at)) }
    }
  }

  looped
}

// Returns none for a name that's undefined, or isn't an alias.
fn alias_target(all: Definitions, id: Id) -> Id? {
  body = try all.entries[id].body
  :reference(mention) = body.parts[0].form else return none
  all.entries[id].uses[mention].target
}
