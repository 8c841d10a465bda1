import random

data Contrast { is_before: Bool, depth: u32 }

// The standard order as it's defined, by a walk over every pair. It's none if nothing differs.
fn contrast(outlines: [Digest], links: Graph, first: Int, second: Int) -> Contrast? {
  var queue: List<(Int, Int, u32)> = [(first, second, 0)], tried = Set<(Int, Int)>(), at = 0
  while at < queue.size {
    (a, b, depth) = queue[at]
    at += 1
    if outlines[a] != outlines[b] {
      return Contrast { is_before: outlines[a].less(outlines[b]), depth }
    }

    if not tried.add((a, b)) { continue }
    for slot, target in links.successors(a) {
      queue.push((Int(target), Int(links.successors(b)[slot]), depth + 1))
    }
  }

  none
}

// Labels differ in the first byte or only in the last, which takes the slower sort.
fn outline_of(label: Int) -> Digest {
  var outline = [u8(0); 32]
  outline[0] = u8(label / 2 * 200)
  outline[31] = u8(label % 2)
  outline
}

fn ring(labels: [Int]) -> List<u32> {
  links = Graph.filled_by(labels.size, (edit links, node) => links.add((node + 1) % labels.size))
  rank(labels.map(label => outline_of(label)), links).ranks
}

expect ring([]) == []
expect ring([0, 0, 0]) == [0, 0, 0]
expect ring([0, 0, 1, 0, 0, 1]) == [0, 1, 2, 0, 1, 2]
expect ring([1, 0, 1, 1]) == [1, 0, 3, 2]

test "ranks follow the first difference that a breadth-first walk meets" (seed: u64) {
  var rng = random.new(seed)
  for _ in 0..10 {
    size = 1 + rng.below(14)
    degrees = List.filled_by(4, _ => rng.below(4))

    // Most nodes share a label, so that it takes several rounds to tell them apart.
    labels = List.filled_by(size, _ => if rng.chance(0.7) { 1 } else { rng.below(4) })
    outlines = labels.map(label => outline_of(label))
    links = Graph.filled_by(size, (edit links, node) => {
      for _ in 0..degrees[labels[node]] { links.add(rng.below(size)) }
    })

    Ranking { ranks, depths } = rank(outlines, links)
    expect ranks.all(each => each == 0 or ranks.has(each - 1))
    for a in 0..size {
      for b in 0..a {
        between = depths[min(ranks[a], ranks[b]) + 1..max(ranks[a], ranks[b]) + 1]
        expected = between.min().map(depth => Contrast { is_before: ranks[a] < ranks[b], depth })
        expect contrast(outlines, links, a, b) == expected
      }
    }
  }
}

test "a long ring with one odd node is ordered by the distance to it" {
  size = 20_000
  ranks = ring(List.filled_by(size, node => if node == size - 1 { 2 } else { 0 }))
  expect ranks == List.filled_by(size, node => u32(node))
}
