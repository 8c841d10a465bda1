// Why the search finds just what's reached.
part of listing

// Each is a start, or is mentioned by an earlier one.
spec fn is_in_search_order(entries: [Entry], starts: [Id], found: [Id]) -> Bool {
  every at, id in found {
    starts.has(id) or any earlier in 0..at { mentions(entries, found[earlier], id) }
  }
}

spec fn mentions(entries: [Entry], user: Id, id: Id) -> Bool {
  user < entries.size and any use in entries[user].uses { use.target == id }
}

proof fn found_is_reached(entries: [Entry], starts: [Id], found: [Id], at: Int) {
  require is_in_search_order(entries, starts, found), 0 <= at < found.size
  decreases at
  claim is_reached(entries, starts, found[at])

  if starts.has(found[at]) {
    // The induction ends at a start, which reaches itself.
    definitions.depends_on_itself(entries, found[at])
  } else if found[..at].find_where(user => mentions(entries, user, found[at])) is some(earlier) {
    found_is_reached(entries, starts, found, earlier)
    if starts.first_where(id => definitions.depends_on(entries, id, found[earlier]))
        is some(start) {
      definitions.depends_on_next(entries, start, found[earlier], found[at])
    }
  }
}

proof fn search_is_exact(entries: [Entry], starts: [Id], found: [Id]) {
  require is_in_search_order(entries, starts, found)
  require definitions.have_their_targets(entries, found)
  require every start in starts { found.has(start) }
  claim every id: Id { found.has(id) == is_reached(entries, starts, id) }

  prove every at in 0..found.size { is_reached(entries, starts, found[at]) } by {
    found_is_reached(entries, starts, found, at)
  }

  prove every start in starts {
    every id: Id {
      if definitions.depends_on(entries, start, id) { found.has(id) }
    }
  } by {
    definitions.depends_within(entries, found, start, id)
  }
}

pub proof fn same_names_in_order(a: [Text], b: [Text]) {
  require are_in_order(a), are_in_order(b), every name: Text { a.has(name) == b.has(name) }
  claim a == b

  // There's only one way to sort names that don't repeat.
  same_members_sorted(a, b, (first, second) => first < second)
}
