// Why aliases are followed to the right place, and the walk's pairs are where their paths lead.
part of difference

spec fn have_same_meaning(all: Definitions, a: Id, b: Id) -> Bool {
  every end in 0..1 << 32 { paths.means(all, a, end) == paths.means(all, b, end) }
}

spec fn is_one_step(all: Definitions, id: Id) -> Bool {
  if paths.target_at(all, id, 0) is some(next) { return have_same_meaning(all, id, next) }
  every end in 0..1 << 32 {
    paths.means(all, id, end) == (id == end and paths.shape_at(all, id, 0) is not none)
  }
}

proof fn passes_alias(all: Definitions, passed: Set<Id>, last: Id, next: Id) {
  require paths.target_at(all, last, 0) == next or paths.means(all, last, next)
  require every alias in passed { alias == last or paths.is_nearer_end(all, last, alias) }
  claim have_same_meaning(all, last, next)
  claim paths.target_at(all, next, 0) is none
    or every alias in passed { paths.is_nearer_end(all, next, alias) }

  if paths.means(all, last, next) {
    paths.meaning_is_shared(all, last, next)
  } else {
    paths.meaning_of_each(all, last)
    prove every alias in passed { paths.is_nearer_end(all, next, alias) } by {
      paths.alias_gets_nearer(all, alias, last, next)
    }
  }
}

proof fn place_of_target(all: Definitions, id: Id, part: u32, target: Id) {
  require paths.target_at(all, id, part) == target
  claim every end: Id {
    if paths.means(all, target, end) {
      paths.place_of(all, id, part) == :part(end, 0) and paths.shape_at(all, end, 0) is not none
    }
  }

  claim if paths.has_no_meaning(all, target) { paths.place_of(all, id, part) == :broken }

  prove every end: Id {
    if paths.means(all, target, end) {
      paths.place_of(all, id, part) == :part(end, 0) and paths.shape_at(all, end, 0) is not none
    }
  } by {
    paths.has_one_meaning(all, target, end, end)
  }
}

proof fn broken_at(types: Types, path: [Step]) {
  require types.agree_before(path.size)
  claim if types.are_broken_at(path) { types.meet_broken_name_first() }
}

// Whether a spot says what its part does.
spec fn is_real(all: Definitions, spot: Spot) -> Bool {
  match paths.form_at(all, spot.id, spot.part) {
    some(:scalar(shape)) => shape == spot.shape and spot.children == Span { start: 0, end: 0 }
    some(:compound(shape, children)) => shape == spot.shape and children == spot.children
    else => false
  }
}

spec fn Spot.place(self) -> Place { :part(@id, @part) }
spec fn Spot.child_count(self) -> Int { Int(@children.end) - @children.start }

spec fn Spot.child_name(self, all: Definitions, at: Int) -> [u8] {
  paths.name_at(all, @id, @children.start + at)
}

spec fn Spot.child_place(self, all: Definitions, at: Int) -> Place {
  paths.place_of(all, @id, @children.start + at)
}

spec fn Fields.are_of(self, all: Definitions, spot: Spot) -> Bool {
  @id == spot.id
    and all.entries.get(@id)?.body is some(body)
    and identical(body, @body)
    and spot.children.start <= @rest.start <= @rest.end
    and @rest.end == spot.children.end
}

spec fn is_reached(types: Types, pair: Pair) -> Bool {
  is_real(types.ours, pair.left)
    and is_real(types.theirs, pair.right)
    and pair.left.shape == pair.right.shape
    and paths.follow(types.ours, types.left, pair.path) == pair.left.place()
    and paths.follow(types.theirs, types.right, pair.path) == pair.right.place()
}

// Each pair's path is one step on from its parent's.
spec fn are_chained(pairs: [Pair]) -> Bool {
  (pairs.is_empty() or pairs[0].path.is_empty()) and every at in 1..pairs.size {
    Pair { parent, name, path, .. } = pairs[at]
    parent < at
      and path == pairs[parent].path + [paths.step_of(pairs[parent].left.shape.kind, name)]
  }
}

spec fn are_reached(types: Types, pairs: [Pair]) -> Bool {
  are_chained(pairs) and every pair in pairs { is_reached(types, pair) }
}

// Both sides have the same names for their first `count` children.
spec fn have_same_names(types: Types, pair: Pair, count: Int) -> Bool {
  0 <= count <= pair.left.child_count()
    and count <= pair.right.child_count()
    and every at in 0..count {
      pair.left.child_name(types.ours, at) == pair.right.child_name(types.theirs, at)
    }
}

proof fn names_rise(all: Definitions, spot: Spot, first: Int, second: Int) {
  require is_real(all, spot), 0 <= first < second < spot.child_count()
  decreases second
  claim spot.child_name(all, first) < spot.child_name(all, second)

  if first < second - 1 { names_rise(all, spot, first, second - 1) }
}

// Where a name leads, if it's after those of the first `done` children and not after the next one.
spec fn Spot.next_place(self, all: Definitions, done: Int, name: Str) -> Place {
  if done < @child_count() and @child_name(all, done) == name {
    @child_place(all, done)
  } else {
    :missing
  }
}

proof fn name_leads(all: Definitions, spot: Spot, done: Int, name: Str) {
  require name.size <= Size.max_items()
  require is_real(all, spot), 0 <= done <= spot.child_count()
  require every at in 0..done { spot.child_name(all, at) < name }
  require done == spot.child_count() or name <= spot.child_name(all, done)
  require spot.shape.kind is :record | :choice or name == ""
  claim paths.child(all, spot.place(), paths.step_of(spot.shape.kind, name))
    == spot.next_place(all, done, name)

  prove every part in Int(spot.children.start)..Int(spot.children.end) {
    part == spot.children.start + done or spot.child_name(all, part - spot.children.start) != name
  }

  if done < spot.child_count() {
    prove range_list(spot.children.start, spot.children.end)[done] == spot.children.start + done
  }
}

proof fn next_name_leads(types: Types, pair: Pair, done: Int, name: Str) {
  spec ours_left = done < pair.left.child_count()
  spec theirs_left = done < pair.right.child_count()
  spec step = paths.step_of(pair.left.shape.kind, name)

  require name.size <= Size.max_items()
  require is_reached(types, pair), have_same_names(types, pair, done)
  require not ours_left or name <= pair.left.child_name(types.ours, done)
  require not theirs_left or name <= pair.right.child_name(types.theirs, done)
  require (ours_left and name == pair.left.child_name(types.ours, done))
    or (theirs_left and name == pair.right.child_name(types.theirs, done))

  claim paths.follow(types.ours, types.left, pair.path + [step])
    == pair.left.next_place(types.ours, done, name)
  claim paths.follow(types.theirs, types.right, pair.path + [step])
    == pair.right.next_place(types.theirs, done, name)

  // The earlier names are the same on both sides, so this one is after all of them on each.
  name_leads(types.ours, pair.left, done, name)
  name_leads(types.theirs, pair.right, done, name)
  paths.follows_one_more(types.ours, types.left, pair.path, step)
  paths.follows_one_more(types.theirs, types.right, pair.path, step)  // So it is on their side.
}
