import random

// The standard order as it's defined, by a walk over every pair. It's none if nothing differs.
fn is_before(outlines: [Digest], links: Graph, first: Int, second: Int) -> Bool? {
  var queue: List<(Int, Int)> = [(first, second)], at = 0
  while at < queue.size {
    (a, b) = queue[at]
    at += 1
    if outlines[a] != outlines[b] { return outlines[a].less(outlines[b]) }
    for slot, target in links.successors(a) {
      queue.push_unique((Int(target), Int(links.successors(b)[slot])))
    }
  }

  none
}

// Labels differ in the first byte or only in the last, which takes the slower sort.
fn outline_of(label: Int) -> Digest {
  var outline = [u8(0); 32]
  outline[0] = u8(label / 2 * 200)
  outline[31] = u8(label % 2)
  outline
}

fn ring(labels: [Int]) -> List<u32> {
  links = Graph.filled_by(labels.size, (edit links, node) => links.add((node + 1) % labels.size))
  standard_ranks(labels.map(label => outline_of(label)), links)
}

expect ring([]) == []
expect ring([0, 0, 0]) == [0, 0, 0]
expect ring([0, 0, 1, 0, 0, 1]) == [0, 1, 2, 0, 1, 2]
expect ring([1, 0, 1, 1]) == [1, 0, 3, 2]

test "ranks follow the first difference that a breadth-first walk meets" (seed: u64) {
  var rng = random.new(seed)
  for _ in 0..10 {
    size = 1 + rng.below(14)
    degrees = List.filled_by(4, _ => rng.below(4))

    // Most nodes share a label, so that it takes several rounds to tell them apart.
    labels = List.filled_by(size, _ => if rng.chance(0.7) { 1 } else { rng.below(4) })
    outlines = labels.map(label => outline_of(label))
    links = Graph.filled_by(size, (edit links, node) => {
      for _ in 0..degrees[labels[node]] { links.add(rng.below(size)) }
    })

    ranks = standard_ranks(outlines, links)
    expect ranks.all(rank => rank == 0 or ranks.has(rank - 1))
    for a in 0..size {
      for b in 0..a {
        expected = if ranks[a] == ranks[b] { none } else { some(ranks[a] < ranks[b]) }
        expect is_before(outlines, links, a, b) == expected
      }
    }
  }
}

test "a long ring with one odd node is ordered by the distance to it" {
  size = 20_000
  ranks = ring(List.filled_by(size, node => if node == size - 1 { 2 } else { 0 }))
  expect ranks == List.filled_by(size, node => u32(node))
}
