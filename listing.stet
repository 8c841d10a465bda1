// Picks out definitions, and puts them in the order of their names.
part proofs/listing

import graph
import ./definitions { Definitions, Entry, Id }

// This goes through the names and not the entries, since any number of those may be vacant.
pub fn defined(all: Definitions) -> List<Id> {
  proved require all.is_sound()
  claim every name, id in all.ids { result.has(id) == (all.body_of(name) is not none) }
  claim are_distinct_names(all, result)

  all.ids.values().filter(id => all.entries[id].body is not none)
}

// Returns the starts and all that they depend on.
pub fn reached(all: Definitions, starts: [Id]) -> List<Id> {
  proved require all.is_sound() and every start in starts { all.is_listed(start) }
  claim every id: Id { result.has(id) == is_reached(all.entries, starts, id) }
  claim are_distinct_names(all, result)

  ids = graph.reachable(starts, id => targets(all.entries, id)).into_list()
  proof search_is_exact(all.entries, starts, ids)
  proof definitions.used_is_listed(all)
  ids
}

fn targets(entries: [Entry], user: Id) -> List<Id> {
  claim every id: Id { result.has(id) == mentions(entries, user, id) }

  entries[user].uses.map(use => use.target)
}

pub fn sorted_by_name(all: Definitions, take ids: List<Id>) -> List<Id> {
  proved require are_distinct_names(all, ids)
  claim every id: Id { result.has(id) == (old ids).has(id) }
  claim are_sorted_by_name(all, result)

  ids.sort_with((a, b) => all.entries[a].name < all.entries[b].name)
  ids
}

// The rest of this file is for claims.

pub spec fn is_reached(entries: [Entry], starts: [Id], id: Id) -> Bool {
  any start in starts { definitions.depends_on(entries, start, id) }
}

// Each id stands for a name, and none is there twice.
pub spec fn are_distinct_names(all: Definitions, ids: [Id]) -> Bool {
  (every id in ids { all.is_listed(id) }) and every second in 0..ids.size {
    every first in 0..second { ids[first] != ids[second] }
  }
}

pub spec fn are_sorted_by_name(all: Definitions, ids: [Id]) -> Bool {
  (every id in ids { all.is_listed(id) }) and are_in_order(ids.map(id => all.entries[id].name))
}

// The names rise strictly, so none is there twice.
pub spec fn are_in_order(names: [Text]) -> Bool {
  every second in 0..names.size {
    every first in 0..second { names[first] < names[second] }
  }
}
