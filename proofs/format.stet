// Each piece of an outline can be read back from its bytes, whatever follows it.
part of format

proof fn same_pieces(a: [u8], after_a: [u8], b: [u8], after_b: [u8]) {
  claim if a.size == b.size and a + after_a == b + after_b { a == b and after_a == after_b }
}

proof fn number_reads_back(a: Int, after_a: [u8], b: Int, after_b: [u8]) {
  require 0 <= a < 1 << 32, 0 <= b < 1 << 32
  claim if big_endian_bytes(a, 4) + after_a == big_endian_bytes(b, 4) + after_b {
    a == b and after_a == after_b
  }

  same_pieces(big_endian_bytes(a, 4), after_a, big_endian_bytes(b, 4), after_b)
}

proof fn shape_reads_back(a: Shape, after_a: [u8], b: Shape, after_b: [u8]) {
  claim if shape_bytes(a) + after_a == shape_bytes(b) + after_b { a == b and after_a == after_b }

  same_pieces(
    [tag_of(a.kind)],
    big_endian_bytes(a.width, 4) + after_a,
    [tag_of(b.kind)],
    big_endian_bytes(b.width, 4) + after_b,
  )
  number_reads_back(a.width, after_a, b.width, after_b)
}

proof fn mark_reads_back(a: Mark, after_a: [u8], b: Mark, after_b: [u8]) {
  claim if mark_bytes(a) + after_a == mark_bytes(b) + after_b { a == b and after_a == after_b }

  if mark_bytes(a) + after_a != mark_bytes(b) + after_b { return }
  prove mark_bytes(a)[0] == (mark_bytes(a) + after_a)[0]
  prove mark_bytes(a)[0] == mark_bytes(b)[0]
  same_pieces(mark_bytes(a), after_a, mark_bytes(b), after_b)
  if a is :scalar(first) and b is :scalar(second) {
    shape_reads_back(first, after_a, second, after_b)
  }

  if a is :tree(first) and b is :tree(second) { same_pieces(['#'], first, ['#'], second) }
  if a is :member(first, at) and b is :member(second, other) {
    same_pieces(['@'] + first, big_endian_bytes(at, 4), ['@'] + second, big_endian_bytes(other, 4))
    same_pieces(['@'], first, ['@'], second)
  }
}

proof fn child_reads_back(a: Child, after_a: [u8], b: Child, after_b: [u8]) {
  require a.name.size < 1 << 32, b.name.size < 1 << 32
  claim if child_bytes(a) + after_a == child_bytes(b) + after_b { a == b and after_a == after_b }

  number_reads_back(
    a.name.size,
    a.name + mark_bytes(a.mark) + after_a,
    b.name.size,
    b.name + mark_bytes(b.mark) + after_b,
  )
  same_pieces(a.name, mark_bytes(a.mark) + after_a, b.name, mark_bytes(b.mark) + after_b)
  mark_reads_back(a.mark, after_a, b.mark, after_b)
}

proof fn children_read_back(a: [Child], b: [Child]) {
  require every child in a { child.name.size < 1 << 32 }
  require every child in b { child.name.size < 1 << 32 }
  decreases a.size
  claim if a.flat_map(child => child_bytes(child)) == b.flat_map(child => child_bytes(child)) {
    a == b
  }

  if a.size > 0 {
    prove a.flat_map(child => child_bytes(child))
      == child_bytes(a[0]) + a[1..].flat_map(child => child_bytes(child))
  }

  if b.size > 0 {
    prove b.flat_map(child => child_bytes(child))
      == child_bytes(b[0]) + b[1..].flat_map(child => child_bytes(child))
  }

  if a.size > 0 and b.size > 0 {
    child_reads_back(
      a[0],
      a[1..].flat_map(child => child_bytes(child)),
      b[0],
      b[1..].flat_map(child => child_bytes(child)),
    )
    children_read_back(a[1..], b[1..])
  }
}
