// Why no shorter path was missed, though the walk skips the pairs that are joined already.
part of difference

spec fn all_agree(ours: Definitions, theirs: Definitions, pairs: [Pair], path: [Step]) -> Bool {
  every pair in pairs {
    agree(ours, theirs, pair.left.place(), pair.right.place(), path)
  }
}

// Whatever separates these two places separates one of the pairs too.
spec fn covers(
  ours: Definitions,
  theirs: Definitions,
  pairs: [Pair],
  left: Place,
  right: Place,
) -> Bool {
  not paths.are_identities_right(ours, theirs) or every path: List<Step> {
    if all_agree(ours, theirs, pairs, path) { agree(ours, theirs, left, right, path) }
  }
}

proof fn leaves_agree(ours: Definitions, theirs: Definitions, pair: Pair) {
  require is_real(ours, pair.left), is_real(theirs, pair.right), pair.left.shape == pair.right.shape
  require pair.left.child_count() == 0, pair.right.child_count() == 0
  claim every path: List<Step> {
    agree(ours, theirs, pair.left.place(), pair.right.place(), path)
  }

  prove every path: List<Step> {
    agree(ours, theirs, pair.left.place(), pair.right.place(), path)
  } by {
    if not path.is_empty() { paths.stays_missing(ours, path[1..]) }
  }
}

// If two parts' children have the same names, a step leads to the same child of each, or to
// neither.
proof fn first_steps_match(ours: Definitions, theirs: Definitions, pair: Pair, step: Step) {
  spec (left, right) = (pair.left, pair.right)
  spec our_child = paths.child(ours, left.place(), step)
  spec their_child = paths.child(theirs, right.place(), step)

  require is_real(ours, left), is_real(theirs, right), left.shape == right.shape
  require left.child_count() == right.child_count()
  require every at in 0..left.child_count() {
    left.child_name(ours, at) == right.child_name(theirs, at)
  }

  claim (our_child is :missing and their_child is :missing) or any at in 0..left.child_count() {
    our_child == left.child_place(ours, at) and their_child == right.child_place(theirs, at)
  }

  name = if step is :field(text) { text } else { "" }
  if step != paths.step_of(left.shape.kind, name) { return }
  if range_list(0, left.child_count()).first_where(at => left.child_name(ours, at) == name)
      is some(at) {
    prove every earlier in 0..at { left.child_name(ours, earlier) < name } by {
      names_rise(ours, left, earlier, at)
    }

    name_leads(ours, left, at, name)
    name_leads(theirs, right, at, name)
  } else {
    // A name that one side lacks, the other lacks too.
    name_is_missing(ours, left, name)
    name_is_missing(theirs, right, name)  // The same goes for their side.
  }
}

proof fn name_is_missing(all: Definitions, spot: Spot, name: Str) {
  require name.size <= Size.max_items()
  require is_real(all, spot), every at in 0..spot.child_count() { spot.child_name(all, at) != name }
  require spot.shape.kind is :record | :choice or name == ""
  claim paths.child(all, spot.place(), paths.step_of(spot.shape.kind, name)) is :missing
}

spec fn sight_of(
  ours: Definitions,
  theirs: Definitions,
  key: (Bool, Id, u32),
  path: [Step],
) -> Sight {
  paths.sight(if key.0 { ours } else { theirs }, :part(key.1, key.2), path)
}

// A number that hasn't been given out is in a set of its own.
spec fn Walk.is_numbered(self) -> Bool {
  (every _, number in @numbers { number < @numbers.size })
    and (every key, number in @numbers {
      every other, same in @numbers { same != number or other == key }
    })
    and every number: Int {
      if 0 <= number < @numbers.size {
        @joined.smallest_in_set(number) < @numbers.size
      } else {
        @joined.smallest_in_set(number) == number
      }
    }
}

spec fn Walk.only_adds_numbers(self, before: Walk) -> Bool {
  identical(@pairs, before.pairs)
    and identical(@joined, before.joined)
    and @numbers.size >= before.numbers.size
    and (every key, number in before.numbers { @numbers.get(key) == number })
    and every key, number in @numbers {
      before.numbers.get(key) == number or number >= before.numbers.size
    }
}

// Whatever separates two parts in one set separates one of the pairs too.
spec fn Walk.is_joined_soundly(self, ours: Definitions, theirs: Definitions) -> Bool {
  @is_numbered() and every path: List<Step> {
    if all_agree(ours, theirs, @pairs, path) { @sets_agree(ours, theirs, path) }
  }
}

spec fn Walk.sets_agree(self, ours: Definitions, theirs: Definitions, path: [Step]) -> Bool {
  every first, a in @numbers {
    every second, b in @numbers {
      if a != b and @joined.smallest_in_set(a) == @joined.smallest_in_set(b) {
        sight_of(ours, theirs, first, path) == sight_of(ours, theirs, second, path)
          and sight_of(ours, theirs, first, path) is not :broken
      }
    }
  }
}

proof fn numbering_is_sound(ours: Definitions, theirs: Definitions, now: Walk, before: Walk) {
  require before.is_joined_soundly(ours, theirs), now.is_numbered(), now.only_adds_numbers(before)
  claim now.is_joined_soundly(ours, theirs)
}

proof fn joining_is_sound(
  ours: Definitions,
  theirs: Definitions,
  now: Walk,
  before: Walk,
  pair: Pair,
  a: u32,
  b: u32,
) {
  spec (our_set, their_set) = (before.joined.smallest_in_set(a), before.joined.smallest_in_set(b))

  require before.is_joined_soundly(ours, theirs), identical(now.numbers, before.numbers)
  require before.numbers.get((true, pair.left.id, pair.left.part)) == a
  require before.numbers.get((false, pair.right.id, pair.right.part)) == b
  require identical(
    now.pairs,
    if our_set == their_set { before.pairs } else { before.pairs + [pair] },
  )
  require every number: Int {
    set = before.joined.smallest_in_set(number)
    now.joined.smallest_in_set(number)
      == if set == our_set or set == their_set { min(our_set, their_set) } else { set }
  }

  claim now.is_joined_soundly(ours, theirs)
  claim covers(ours, theirs, now.pairs, pair.left.place(), pair.right.place())
}

// The pairs that are no more than `depth` steps from the top agree on this path.
spec fn agree_to(types: Types, pairs: [Pair], depth: Int, path: [Step]) -> Bool {
  every pair in pairs {
    pair.path.size > depth
      or agree(types.ours, types.theirs, pair.left.place(), pair.right.place(), path)
  }
}

// Whatever separates these two places separates a pair that's no more than `depth` steps down.
spec fn is_covered(types: Types, pairs: [Pair], depth: Int, left: Place, right: Place) -> Bool {
  opaque

  not paths.are_identities_right(types.ours, types.theirs) or every path: List<Step> {
    if agree_to(types, pairs, depth, path) { agree(types.ours, types.theirs, left, right, path) }
  }
}

spec fn covers_children(types: Types, pairs: [Pair], pair: Pair, count: Int) -> Bool {
  every at in 0..count {
    is_covered(
      types,
      pairs,
      pair.path.size + 1,
      pair.left.child_place(types.ours, at),
      pair.right.child_place(types.theirs, at),
    )
  }
}

spec fn is_expanded(types: Types, pairs: [Pair], pair: Pair) -> Bool {
  count = pair.left.child_count()
  count == pair.right.child_count()
    and have_same_names(types, pair, count)
    and covers_children(types, pairs, pair, count)
}

// The first `done` pairs have had their children compared, and the pairs are in breadth-first
// order.
spec fn is_searched_to(types: Types, pairs: [Pair], done: Int) -> Bool {
  0 <= done <= pairs.size
    and is_covered(types, pairs, 0, types.left, types.right)
    and (every at in 0..done { is_expanded(types, pairs, pairs[at]) })
    and (every second in 0..pairs.size {
      every first in 0..second { pairs[first].path.size <= pairs[second].path.size }
    })
    and (done == pairs.size or every pair in pairs { pair.path.size <= pairs[done].path.size + 1 })
}

proof fn top_is_covered(types: Types, pairs: [Pair]) {
  require covers(types.ours, types.theirs, pairs, types.left, types.right),
    every pair in pairs { pair.path.is_empty() }
  claim is_searched_to(types, pairs, 0)
}

proof fn one_more_child(types: Types, pairs: [Pair], more: [Pair], parent: Int, done: Int) {
  require 0 <= parent < pairs.size

  spec pair = pairs[parent]
  spec (left, right) =
    (pair.left.child_place(types.ours, done), pair.right.child_place(types.theirs, done))

  require is_searched_to(types, pairs, parent), covers_children(types, pairs, pair, done)
  require pairs.size <= more.size and every at in 0..pairs.size { identical(more[at], pairs[at]) }
  require every at in pairs.size..more.size { more[at].path.size == pair.path.size + 1 }
  require covers(types.ours, types.theirs, more, left, right)

  claim is_searched_to(types, more, parent) and covers_children(types, more, pair, done + 1)
}

proof fn one_more_pair(types: Types, pairs: [Pair], done: Int) {
  require 0 <= done < pairs.size,
    is_searched_to(types, pairs, done),
    is_expanded(types, pairs, pairs[done])
  claim is_searched_to(types, pairs, done + 1)
}

// A pair agrees on any path that ends no further down than the walk has finished.
proof fn agree_so_far(types: Types, pairs: [Pair], done: Int, depth: Int, path: List<Step>) {
  require paths.are_identities_right(types.ours, types.theirs), path.size <= 1 << 48
  require are_reached(types, pairs), is_searched_to(types, pairs, done)
  require done == pairs.size or depth + path.size <= pairs[done].path.size
  decreases path.size
  claim agree_to(types, pairs, depth, path)

  if path.is_empty() { return }
  agree_so_far(types, pairs, done, depth + 1, path[1..])
  prove every at, pair in pairs {
    if pair.path.size <= depth {
      agree(types.ours, types.theirs, pair.left.place(), pair.right.place(), path)
    }
  } by {
    prove at < done
    expanded_pair_agrees(types, pairs, pair, path)
  }
}

proof fn expanded_pair_agrees(types: Types, pairs: [Pair], pair: Pair, path: List<Step>) {
  require paths.are_identities_right(types.ours, types.theirs), 0 < path.size <= 1 << 48
  require is_reached(types, pair),
    is_expanded(types, pairs, pair),
    agree_to(types, pairs, pair.path.size + 1, path[1..])
  claim agree(types.ours, types.theirs, pair.left.place(), pair.right.place(), path)

  first_steps_match(types.ours, types.theirs, pair, path[0])
  paths.stays_missing(types.ours, path[1..])
  prove every at in 0..pair.left.child_count() {
    agree(
      types.ours,
      types.theirs,
      pair.left.child_place(types.ours, at),
      pair.right.child_place(types.theirs, at),
      path[1..],
    )
  }
}

proof fn nothing_is_shorter(types: Types, pairs: [Pair], done: Int) {
  require are_reached(types, pairs), is_searched_to(types, pairs, done)
  claim every path: List<Step> {
    if paths.are_identities_right(types.ours, types.theirs)
        and (done == pairs.size or path.size <= pairs[done].path.size) {
      agree(types.ours, types.theirs, types.left, types.right, path)
    }
  }

  prove every path: List<Step> {
    if paths.are_identities_right(types.ours, types.theirs)
        and (done == pairs.size or path.size <= pairs[done].path.size) {
      agree(types.ours, types.theirs, types.left, types.right, path)
    }
  } by {
    agree_so_far(types, pairs, done, 0, path)
  }
}
