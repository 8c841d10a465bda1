// Each piece of an outline or a cycle can be read back from its bytes, whatever follows it.
part of format

proof fn mark_reads_back(a: Mark, after_a: [u8], b: Mark, after_b: [u8]) {
  claim if mark_bytes(a) + after_a == mark_bytes(b) + after_b { a == b and after_a == after_b }

  // The first byte says which kind of mark it is, and so how long.
  if mark_bytes(a) + after_a == mark_bytes(b) + after_b {
    prove mark_bytes(a)[0] == mark_bytes(b)[0]
  }
}

proof fn child_reads_back(a: Child, after_a: [u8], b: Child, after_b: [u8]) {
  require a.name.size < 1 << 32, b.name.size < 1 << 32
  claim if child_bytes(a) + after_a == child_bytes(b) + after_b { a == b and after_a == after_b }

  // The size says where the name ends, which leaves the mark.
  mark_reads_back(a.mark, after_a, b.mark, after_b)
}

proof fn children_read_back(a: [Child], b: [Child]) {
  require every child in a { child.name.size < 1 << 32 }
  require every child in b { child.name.size < 1 << 32 }
  decreases a.size
  claim if a.flat_map(child => child_bytes(child)) == b.flat_map(child => child_bytes(child)) {
    a == b
  }

  if a.size > 0 {
    prove a.flat_map(child => child_bytes(child))
      == child_bytes(a[0]) + a[1..].flat_map(child => child_bytes(child))
  }

  if b.size > 0 {
    prove b.flat_map(child => child_bytes(child))
      == child_bytes(b[0]) + b[1..].flat_map(child => child_bytes(child))
  }

  if a.size > 0 and b.size > 0 {
    child_reads_back(
      a[0],
      a[1..].flat_map(child => child_bytes(child)),
      b[0],
      b[1..].flat_map(child => child_bytes(child)),
    )
    children_read_back(a[1..], b[1..])
  }
}

proof fn positions_read_back(a: [u32], after_a: [u8], b: [u32], after_b: [u8]) {
  require a.size == b.size
  decreases a.size
  claim if positions_bytes(a) + after_a == positions_bytes(b) + after_b {
    a == b and after_a == after_b
  }

  if a.is_empty() { return }
  first_position(a)
  positions_read_back(a[1..], after_a, b[1..], after_b)
}

proof fn first_position(targets: [u32]) {
  require targets.size > 0
  claim positions_bytes(targets) == big_endian_bytes(targets[0], 4) + positions_bytes(targets[1..])
}

proof fn member_reads_back(a: Member, after_a: [u8], b: Member, after_b: [u8]) {
  require a.targets.size < 1 << 32, b.targets.size < 1 << 32
  claim if member_bytes(a) + after_a == member_bytes(b) + after_b { a == b and after_a == after_b }

  if a.targets.size == b.targets.size {
    positions_read_back(a.targets, after_a, b.targets, after_b)
  }
}

proof fn first_member(members: [Member]) {
  require members.size > 0
  claim members_bytes(members) == member_bytes(members[0]) + members_bytes(members[1..])
}

proof fn members_read_back(a: [Member], b: [Member]) {
  require every member in a { member.targets.size < 1 << 32 }
  require every member in b { member.targets.size < 1 << 32 }
  decreases a.size
  claim if members_bytes(a) == members_bytes(b) { a == b }

  if a.size > 0 { first_member(a) }
  if a.size > 0 and b.size > 0 {
    member_reads_back(a[0], members_bytes(a[1..]), b[0], members_bytes(b[1..]))
    members_read_back(a[1..], b[1..])
  }
}
