fn outlines_of(labels: Str) -> List<Digest> { labels.bytes.map(label => [label; 32]) }

fn merged(labels: Str, links: [List<Int>]) -> Merged {
  merge(outlines_of(labels), Graph.of_lists(links), 0)
}

test "a cycle's digest doesn't depend on where it starts or how often it's unrolled" {
  plain = merged("abb", [[1], [2], [0]])
  rotated = merged("bab", [[1], [2], [0]])
  unrolled = merged("bbabba", [[1], [2], [3], [4], [5], [0]])
  expect plain.cycle.digest == rotated.cycle.digest and plain.cycle.digest == unrolled.cycle.digest
  expect plain.members == [0, 2, 1] and rotated.members == [1, 0, 2]
  expect unrolled.members == [2, 1, 0, 2, 1, 0]
}

test "a cycle's digest covers its outlines and where its links lead" {
  digest = merged("ab", [[0, 1], [0]]).cycle.digest
  expect digest != merged("ac", [[0, 1], [0]]).cycle.digest
  expect digest != merged("ab", [[1, 0], [0]]).cycle.digest
}
