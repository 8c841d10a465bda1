// A set of parts that all reach one another, with equal parts merged and the rest in standard
// order.
import graph { Graph }
import sha256
import ./order { Arrival, Arrivals, Digest }

// A member's outline covers all of it but the links that stay inside the cycle, which are in
// `links`. `height` is greater than that of any cycle that a member links to directly.
pub type Cycle {
  pub readonly digest: Digest,
  pub readonly height: u32,
  outlines: List<Digest>,
  links: Graph,
  arrivals: Arrivals,
}

// `members` says which member each of the given parts became.
pub data Merged { cycle: Cycle, members: List<u32> }

const cycle_tag: u8 = '%'

pub fn merge(outlines: [Digest], links: Graph, height: u32) -> Merged {
  require outlines.size == links.node_count

  members = order.standard_ranks(outlines, links)

  // Any one of the parts that became a member can stand for it.
  var examples = List<u32>()
  for part, member in members {
    examples.grow_to(member + 1, 0)
    examples[member] = u32(part)
  }

  var merged_links = Graph.new(), bytes: List<u8> = [cycle_tag]
  for part in examples {
    bytes.extend(outlines[part])
    bytes.put_be32(u32(links.successors(part).size))
    for target in links.successors(part) {
      merged_links.add(members[target])
      bytes.put_be32(members[target])
    }

    merged_links.end_node()
  }

  cycle = Cycle {
    digest: sha256.sha256(bytes),
    height,
    outlines: examples.map(part => outlines[part]),
    arrivals: Arrivals.of(merged_links),
    links: merged_links,
  }

  Merged { cycle, members }
}

// Unrolling a cycle makes parts that link into it, and equal its members without being among them.
// The rest of this file finds the members that such parts equal. Their outlines have to count a
// link into this cycle as one that stays inside, as the members' own outlines do.

// Returns the member that has this outline and links to just these members.
pub fn Cycle.find_part(self, outline: Digest, targets: [u32]) -> u32? {
  rarest = try targets.min_by(target => @candidates(outline, target).size)
  for link in @candidates(outline, rarest) {
    if targets[link.slot] == rarest and @links.successors(link.source) == targets {
      return link.source
    }
  }

  none
}

// Returns the member that each part equals, for parts that all reach one another. Either all of
// them equal members or none does. A link to `outlines.size + m` leads to member m, and there must
// be one.
pub fn Cycle.find_loop(self, outlines: [Digest], links: Graph) -> List<u32>? {
  anchor = @rarest_link(outlines, links)
  slot = anchor.slot
  target = links.successors(anchor.source)[slot] - u32(outlines.size)

  // A wrong guess usually fails at once. But each could take as long as the loop is, so once they
  // have cost about as much as ranking everything together would, that's done instead.
  budget = ranking_cost * (links.targets.size + @links.targets.size)
  var guess = Guess { members: List.filled(outlines.size, none) }
  for link in @candidates(outlines[anchor.source], target) {
    if link.slot != slot { continue }
    if guess.steps > budget { return @find_by_ranking(outlines, links) }
    if guess.holds(self, outlines, links, anchor.source, link.source) {
      return guess.members.map(member => member else panic("a loop's parts all reach one another"))
    }
  }

  none
}

// About how many steps of a guess take as long as ranking does for one link.
const ranking_cost = 8

// The links to `target` from members that have this outline. Members are sorted by outline first.
fn Cycle.candidates(self, outline: Digest, target: u32) -> [Arrival] {
  from self

  all = @arrivals.at(target)
  rest = all[all.partition_point(link => @outlines[link.source].less(outline))..]
  rest[..rest.partition_point(link => @outlines[link.source] == outline)]
}

// Of the links from a loop into this cycle, returns the one that leaves the fewest guesses.
fn Cycle.rarest_link(self, outlines: [Digest], links: Graph) -> Arrival {
  var rarest: Arrival? = none, fewest = 0
  for source, outline in outlines {
    for slot, target in links.successors(source) {
      if target < outlines.size { continue }
      count = @candidates(outline, target - u32(outlines.size)).size
      if rarest is none or count < fewest {
        rarest = Arrival { source: u32(source), slot: u32(slot) }
        fewest = count
      }
    }
  }

  rarest else panic("the loop has a link into the cycle")
}

// Which member each part would have to equal. `reached` lists the parts that have one.
type Guess { members: List<u32?>, reached: List<u32> = [], steps: Int = 0 }

// Supposes that `start` equals `member`, and follows the links of both to see if that holds up.
fn Guess.holds(
  edit self,
  cycle: Cycle,
  outlines: [Digest],
  links: Graph,
  start: u32,
  member: u32,
) -> Bool {
  while @reached.pop() is some(part) { @members[part] = none }
  @members[start] = member
  @reached.push(start)

  var done = 0
  while done < @reached.size {
    part = @reached[done]
    done += 1
    twin = @members[part] else panic("a part is given a member when it's reached")
    if outlines[part] != cycle.outlines[twin] { return false }

    for slot, target in links.successors(part) {
      @steps += 1
      expected = cycle.links.successors(twin)[slot]
      if target >= outlines.size {
        if Int(target) - outlines.size != expected { return false }
      } else if @members[target] is some(chosen) {
        if chosen != expected { return false }
      } else {
        @members[target] = expected
        @reached.push(target)
      }
    }
  }

  true
}

fn Cycle.find_by_ranking(self, outlines: [Digest], links: Graph) -> List<u32>? {
  var both = copy links
  for member in 0..@outlines.size {
    for target in @links.successors(member) { both.add(outlines.size + target) }
    both.end_node()
  }

  // If the loop adds no rank, the members keep their own numbers as ranks.
  ranks = order.standard_ranks(outlines + @outlines, both)
  if ranks.all(rank => rank < @outlines.size) { copy ranks[..outlines.size] } else { none }
}
