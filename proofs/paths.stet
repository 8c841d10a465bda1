// How the steps that `difference` takes relate to the places that paths lead to.
part of paths

pub proof fn follows_one_more(all: Definitions, from: Place, path: [Step], step: Step) {
  decreases path.size
  claim follow(all, from, path + [step]) == child(all, follow(all, from, path), step)

  if not path.is_empty() {
    follows_one_more(all, child(all, from, path[0]), path[1..], step)
  }
}

proof fn means_by(all: Definitions, id: Id, end: Int, steps: Steps) {
  require means_within(all, id, end, steps.count)
  claim means(all, id, end)
}

proof fn one_end(all: Definitions, id: Id, a: Int, a_steps: Int, b: Int, b_steps: Int) {
  require means_within(all, id, a, a_steps), means_within(all, id, b, b_steps)
  decreases a_steps
  claim a == b and 0 <= a <= u32.max_value() and shape_at(all, u32(a), 0) is not none

  if target_at(all, id, 0) is some(next) { one_end(all, next, a, a_steps - 1, b, b_steps - 1) }
}

pub proof fn has_one_meaning(all: Definitions, id: Id, a: Int, b: Int) {
  claim if means(all, id, a) and means(all, id, b) {
    a == b and 0 <= a <= u32.max_value() and shape_at(all, u32(a), 0) is not none
  }

  prove every first: Steps {
    every second: Steps {
      if means_within(all, id, a, first.count) and means_within(all, id, b, second.count) {
        a == b and 0 <= a <= u32.max_value() and shape_at(all, u32(a), 0) is not none
      }
    }
  } by {
    one_end(all, id, a, first.count, b, second.count)
  }
}

// An alias means what its target does, and anything else that's defined means itself.
pub proof fn meaning_of_one(all: Definitions, id: Id, end: Int) {
  claim means(all, id, end)
    == if target_at(all, id, 0) is some(next) {
      means(all, next, end)
    } else {
      id == end and shape_at(all, id, 0) is not none
    }

  if target_at(all, id, 0) is some(next) {
    prove every steps: Steps {
      if means_within(all, next, end, steps.count) { means(all, id, end) }
    } by {
      means_by(all, id, end, Steps { count: steps.count + 1 })
    }

    prove every steps: Steps {
      if means_within(all, id, end, steps.count) { means(all, next, end) }
    } by {
      means_by(all, next, end, Steps { count: steps.count - 1 })
    }
  } else if id == end and shape_at(all, id, 0) is not none {
    means_by(all, id, end, Steps { count: 1 })
  }
}

pub spec fn has_no_meaning(all: Definitions, id: Id) -> Bool {
  every end in 0..1 << 32 { not means(all, id, end) }
}

// Whether `later` is fewer aliases from the end than `earlier` is, if that has an end.
pub spec fn is_nearer_end(all: Definitions, later: Id, earlier: Id) -> Bool {
  opaque

  every end: Id {
    every steps: Steps {
      if means_within(all, earlier, end, steps.count) {
        means_within(all, later, end, steps.count - 1)
      }
    }
  }
}

proof fn one_step_to_spare(all: Definitions, id: Id, end: Int, steps: Int) {
  decreases steps
  claim if means_within(all, id, end, steps - 1) { means_within(all, id, end, steps) }

  if steps > 0 and target_at(all, id, 0) is some(next) {
    one_step_to_spare(all, next, end, steps - 1)
  }
}

pub proof fn alias_gets_nearer(all: Definitions, earlier: Id, alias: Id, next: Id) {
  require target_at(all, alias, 0) == next
  require earlier == alias or is_nearer_end(all, alias, earlier)
  claim is_nearer_end(all, next, earlier)

  prove every end: Id {
    every steps: Steps {
      if means_within(all, earlier, end, steps.count) {
        means_within(all, next, end, steps.count - 1)
      }
    }
  } by {
    one_step_to_spare(all, next, end, steps.count - 1)
  }
}

proof fn never_ends(all: Definitions, id: Id, end: Id, steps: Steps) {
  require is_nearer_end(all, id, id)
  decreases steps.count
  claim not means_within(all, id, end, steps.count)

  if steps.count > 0 { never_ends(all, id, end, Steps { count: steps.count - 1 }) }
}

pub proof fn loop_has_no_meaning(all: Definitions, id: Id) {
  claim if is_nearer_end(all, id, id) { has_no_meaning(all, id) }

  if not is_nearer_end(all, id, id) { return }
  prove every end in 0..1 << 32 {
    every steps: Steps { not means_within(all, id, end, steps.count) }
  } by {
    never_ends(all, id, u32(end), steps)
  }
}

// A remembered meaning can stand in for the next alias.
pub proof fn meaning_is_shared(all: Definitions, id: Id, end: Id) {
  require means(all, id, end)
  claim target_at(all, end, 0) is none
  claim every other in 0..1 << 32 { means(all, id, other) == means(all, end, other) }

  has_one_meaning(all, id, end, end)
}

pub proof fn meaning_of_each(all: Definitions, id: Id) {
  claim every end in 0..1 << 32 {
    means(all, id, end)
      == if target_at(all, id, 0) is some(next) {
        means(all, next, end)
      } else {
        id == end and shape_at(all, id, 0) is not none
      }
  }

  prove every end in 0..1 << 32 {
    means(all, id, end)
      == if target_at(all, id, 0) is some(next) {
        means(all, next, end)
      } else {
        id == end and shape_at(all, id, 0) is not none
      }
  } by {
    meaning_of_one(all, id, end)
  }
}

pub proof fn stays_missing(all: Definitions, path: [Step]) {
  decreases path.size
  claim follow(all, :missing, path) == :missing

  if not path.is_empty() { stays_missing(all, path[1..]) }
}
