// A set of parts that all reach one another, with equal parts merged and the rest in standard
// order.
import graph { Graph }
import sha256
import ./order { Arrivals, Digest }

// A member's outline covers all of it but the links that stay inside the cycle, which are in
// `links`. `height` is greater than that of any cycle that a member links to directly.
pub type Cycle {
  pub readonly digest: Digest,
  pub readonly height: u32,
  outlines: List<Digest>,
  links: Graph,
}

// `members` says which member each of the given parts became.
pub data Merged { cycle: Cycle, members: List<u32> }

const cycle_tag: u8 = '%'

pub fn merge(outlines: [Digest], links: Graph, height: u32) -> Merged {
  members = order.standard_ranks(outlines, links)

  // Any one of the parts that became a member can stand for it.
  var examples = List<u32>()
  for part, member in members {
    examples.grow_to(member + 1, 0)
    examples[member] = u32(part)
  }

  var merged_links = Graph.new(), bytes: List<u8> = [cycle_tag]
  for part in examples {
    bytes.extend(outlines[part])
    bytes.put_be32(u32(links.successors(part).size))
    for target in links.successors(part) {
      merged_links.add(members[target])
      bytes.put_be32(members[target])
    }

    merged_links.end_node()
  }

  cycle = Cycle {
    digest: sha256.sha256(bytes),
    height,
    outlines: examples.map(part => outlines[part]),
    links: merged_links,
  }

  Merged { cycle, members }
}
