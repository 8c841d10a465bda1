import random

fn outlines_of(labels: Str) -> List<Digest> { labels.bytes.map(label => [label; 32]) }

fn merged(labels: Str, links: [List<Int>]) -> Merged {
  require labels.size == links.size

  merge(outlines_of(labels), Graph.of_lists(links), 0)
}

test "a cycle's digest doesn't depend on where it starts or how often it's unrolled" {
  plain = merged("abb", [[1], [2], [0]])
  rotated = merged("bab", [[1], [2], [0]])
  unrolled = merged("bbabba", [[1], [2], [3], [4], [5], [0]])
  expect plain.cycle.digest == rotated.cycle.digest and plain.cycle.digest == unrolled.cycle.digest
  expect plain.members == [0, 2, 1] and rotated.members == [1, 0, 2]
  expect unrolled.members == [2, 1, 0, 2, 1, 0]
}

test "a cycle's digest covers its outlines and where its links lead" {
  digest = merged("ab", [[0, 1], [0]]).cycle.digest
  expect digest != merged("ac", [[0, 1], [0]]).cycle.digest
  expect digest != merged("ab", [[1, 0], [0]]).cycle.digest
}

test "a part that's unrolled from a cycle is found in it" {
  cycle = merged("abb", [[1, 2], [0, 0], [0, 1]]).cycle
  expect cycle.find_part(['b'; 32], [0, 0]) == 1 and cycle.find_part(['b'; 32], [0, 1]) == 2
  expect cycle.find_part(['b'; 32], [1, 0]) is none and cycle.find_part(['c'; 32], [0, 0]) is none
}

test "a loop that leaves for a cycle can equal it" {
  cycle = merged("a", [[0, 0]]).cycle
  expect cycle.find_loop(outlines_of("a"), loop_links([[0, 1]])) == [0]
  expect cycle.find_loop(outlines_of("ab"), loop_links([[1, 2], [0, 2]])) is none
}

fn loop_links(targets: [List<Int>]) -> Graph {
  var links = Graph.new()
  for each in targets {
    links.add_all(each)
    links.end_node()
  }

  links
}

// A ring in which every part also links to one member, which is then no help in telling them apart.
fn wheel(size: Int, hub: Int) -> List<List<Int>> {
  List.filled_by(size, part => [(part + 1) % size, hub])
}

test "a wheel that goes round twice is found, unless it was changed" (seed: u64) {
  var rng = random.new(seed)
  labels = List.filled_by(1 + rng.below(6), _ => if rng.chance(0.7) { "a" } else { "b" }).join("")
  Merged { cycle, members } = merged(labels, wheel(labels.size, 0))

  // This is the same wheel twice over, with perhaps one label changed.
  var outlines = outlines_of(labels.repeat(2))
  is_changed = rng.chance(0.5)
  if is_changed { outlines[rng.below(outlines.size)] = ['a'; 32] }
  links = loop_links(wheel(outlines.size, outlines.size + members[0]))

  expected = if outlines == outlines_of(labels.repeat(2)) { some(members + members) } else { none }
  expect cycle.find_loop(outlines, links) == expected
}

test "a loop that nearly matches in many places doesn't try them all" {
  labels = "ab".repeat(10_000) + "aab"
  Merged { cycle, members } = merged(labels, wheel(labels.size, 0))
  links = loop_links(wheel(labels.size, labels.size + members[0]))
  expect cycle.find_loop(outlines_of(labels), links) == members
  expect cycle.find_loop(outlines_of("ab".repeat(10_000) + "abb"), links) is none
}

test "every member of a tangled cycle is found again, from a part or from a loop" (seed: u64) {
  var rng = random.new(seed)
  size = 1 + rng.below(40)
  labels = List.filled_by(size, _ => if rng.chance(0.9) { "a" } else { "b" }).join("")
  targets =
    List.filled_by(size, part => [rng.below(size), (part + 1) % size, rng.below(size)].list())
  Merged { cycle, members } = merged(labels, targets)

  outlines = outlines_of(labels)
  for start in 0..size {
    expect cycle.find_part(outlines[start], targets[start].map(part => members[part]))
      == members[start]

    // This is a copy that's numbered from `start`. Some of its links lead back to the original.
    parts = List.filled_by(size, at => (start + at) % size)
    links = loop_links(parts.map(part => List.filled_by(3, slot => {
      target = targets[part][slot]
      if slot != 1 and rng.chance(0.3) {
        size + members[target]
      } else {
        (target - start + size) % size
      }
    })))

    expect cycle.find_loop(parts.map(part => outlines[part]), links)
      == parts.map(part => members[part])
  }
}
