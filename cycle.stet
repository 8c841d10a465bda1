// A set of parts that all reach one another, with equal parts merged and the rest in standard
// order.
import graph { Graph }
import sha256
import ./format { Member }
import ./minima { Minima }
import ./order { Digest, Ranking }

// A member's outline covers all of it but the links that stay inside the cycle, which are in
// `links`. `height` is greater than that of any cycle that a member links to directly.
pub type Cycle {
  pub readonly digest: Digest,
  pub readonly height: u32,
  outlines: List<Digest>,
  links: Graph,
  depths: Minima,  // These say how many links away each member first differs from the one before.
}
  claim @outlines.size == @links.node_count
  claim @digest
    == sha256.sha256_of(format.cycle_bytes(described(@outlines, @links, @outlines.size)))

// `members` says which member each of the given parts became.
pub data Merged { cycle: Cycle, members: List<u32> }

const cycle_tag: u8 = '%'

pub fn merge(outlines: [Digest], links: Graph, height: u32) -> Merged {
  require outlines.size == links.node_count
  claim result.cycle.holds(outlines, links, result.members)

  Ranking { ranks: members, depths } = order.rank(outlines, links)

  // Any one of the parts that became a member can stand for it.
  var examples = List.filled(depths.size, u32(0))
  for part, member in members { examples[member] = u32(part) }

  var merged_links = Graph.new()
  for part in examples {
    for target in links.successors(part) { merged_links.add(members[target]) }
    merged_links.end_node()
  }

  merged_outlines = examples.map(part => outlines[part])
  cycle = Cycle {
    digest: digest_of(merged_outlines, merged_links),
    height,
    outlines: merged_outlines,
    links: merged_links,
    depths: Minima.of(depths),
  }

  cycle.confirm(outlines, links, members)
  Merged { cycle, members }
}

fn digest_of(outlines: [Digest], links: Graph) -> Digest {
  require outlines.size == links.node_count
  claim result == sha256.sha256_of(format.cycle_bytes(described(outlines, links, outlines.size)))

  var bytes: List<u8> = [cycle_tag]
  for member, outline in outlines {
    invariant bytes == format.cycle_bytes(described(outlines, links, member))

    targets = links.successors(member)
    bytes.extend(outline)
    bytes.put_be32(u32(targets.size))
    spec start = bytes
    for slot, target in targets {
      invariant bytes == start + format.positions_bytes(targets[..slot])

      bytes.put_be32(target)
    }
  }

  sha256.sha256(bytes)
}

spec fn described(outlines: [Digest], links: Graph, count: Int) -> [Member] {
  require count <= outlines.size == links.node_count

  range_list(0, count).map(at => Member { outline: outlines[at], targets: links.successors(at) })
}

// The searches that match parts with members aren't proved, and a wrong match could give two
// different types one fingerprint. So each answer is checked, which is far quicker than finding it.
fn Cycle.confirm(self, outlines: [Digest], links: Graph, members: [u32]) {
  claim @holds(outlines, links, members)

  if members.size != outlines.size or links.node_count != outlines.size { mismatch() }
  for part, member in members {
    invariant every done in 0..part { @matches(outlines, links, members, done) }

    targets = links.successors(part)
    expected = @links.successors(member)
    if outlines[part] != @outlines[member] or targets.size != expected.size { mismatch() }
    for slot, target in targets {
      invariant every done in 0..slot { member_of(targets[done], members) == expected[done] }

      found = if target < members.size { members[target] } else { target - u32(members.size) }
      if found != expected[slot] { mismatch() }
    }
  }
}

fn mismatch() -> never {
  panic("a part was matched with a member that differs from it")
}

// Each part has its member's outline, and its links lead to parts of the members that that one's
// do. So no walk along links can tell a part from its member.
pub spec fn Cycle.holds(self, outlines: [Digest], links: Graph, members: [u32]) -> Bool {
  members.size == outlines.size == links.node_count
    and every part in 0..members.size { @matches(outlines, links, members, part) }
}

spec fn Cycle.matches(self, outlines: [Digest], links: Graph, members: [u32], part: Int) -> Bool {
  require 0 <= part < members.size, members.size == outlines.size == links.node_count

  member = members[part]
  if member >= @outlines.size or outlines[part] != @outlines[member] { return false }
  (targets, expected) = (links.successors(part), @links.successors(member))
  targets.size == expected.size
    and every slot in 0..targets.size { member_of(targets[slot], members) == expected[slot] }
}

spec fn member_of(target: u32, members: [u32]) -> Int {
  if target < members.size { members[target] } else { target - members.size }
}

// Unrolling a cycle makes parts that link into it, and equal its members without being among them.
// The rest of this file finds the members that such parts equal, by binary search in the standard
// order. Their outlines have to count a link into this cycle as one that stays inside.

// Returns the member that has this outline and links to just these members.
pub fn Cycle.find_part(self, outline: Digest, targets: [u32]) -> u32? {
  claim if result is some(member) {
    member < @outlines.size
      and @outlines[member] == outline
      and @links.successors(member) == targets
  }

  found = try @search(member => {
    if outline_contrast(outline, @outlines[member]) is some(contrast) { return contrast.is_before }

    // Lists and optionals have one link, and so are spared looking up which differs soonest.
    if targets is [target] {
      expected = @links.successors(member)[0]
      return if target == expected { none } else { target < expected }
    }

    var first: Contrast? = none
    for slot, expected in @links.successors(member) {
      keep_first(edit first, @member_contrast(targets[slot], expected))
    }

    first?.is_before
  })

  if @outlines[found] != outline or @links.successors(found) != targets { mismatch() }
  found
}

// Returns the member that each part equals, for parts that all reach one another. Either all of
// them equal members or none does. A link to `outlines.size + m` leads to member m.
pub fn Cycle.find_loop(self, outlines: [Digest], links: Graph) -> List<u32>? {
  claim if result is some(members) { @holds(outlines, links, members) }

  var walk = Walk { visits: List.filled(outlines.size, none) }
  _ = try @search(member => walk.contrast(self, outlines, links, member)?.is_before)
  members = List.filled_by(outlines.size, part => walk.visit(part).twin)
  @confirm(outlines, links, members)
  members
}

// Says how many links away one part first differs from another, and whether it's the lesser there.
data Contrast { depth: Int, is_before: Bool }

// `is_before` says which side of a member to look on, and is none for the one that's sought.
fn Cycle.search(self, is_before: fn(u32) -> Bool?) -> u32? {
  var low: u32 = 0, high = u32(@outlines.size)
  while low < high {
    middle = low + (high - low) / 2
    is_lower = is_before(middle) else return middle
    if is_lower { high = middle } else { low = middle + 1 }
  }

  none
}

fn outline_contrast(first: Digest, second: Digest) -> Contrast? {
  if first == second { none } else { Contrast { depth: 0, is_before: first.less(second) } }
}

fn Cycle.member_contrast(self, first: u32, second: u32) -> Contrast? {
  if first == second { return none }
  depth = @depths.least(min(first, second) + 1, max(first, second) + 1)
  Contrast { depth, is_before: first < second }
}

// Given the contrast behind each of a part's links in turn, keeps the one that a breadth-first walk
// from the part would meet first.
fn keep_first(edit first: Contrast?, behind_link: Contrast?) {
  found = behind_link else return
  if first is some(earlier) and earlier.depth <= found.depth + 1 { return }
  first = Contrast { ..found, depth: found.depth + 1 }
}

// A walk from a loop's part 0 beside one from a member, which visits each part at most once.
type Walk { visits: List<Visit?>, reached: List<u32> = [] }

// `twin` is where the member's walk was when this part was reached, and `link` is the number of the
// link that led to it.
data Visit { twin: u32, link: u32?, contrast: Contrast? = none }

fn Walk.visit(self, part: Int) -> edit Visit {
  @visits[part] else panic("the walk has reached this part")
}

// When the walk comes back to a part, that part's first twin stands in for it. If the two aren't
// equal, the difference between them has been met by an earlier path, so it wins anyway.
fn Walk.contrast(
  edit self,
  cycle: Cycle,
  outlines: [Digest],
  links: Graph,
  member: u32,
) -> Contrast? {
  @pair_up(cycle, outlines, links, member)
  for at in reverse 0..@reached.size {
    part = @reached[at]
    if @visit(part).contrast is not none { continue }

    var first: Contrast? = none
    for slot, expected in cycle.links.successors(@visit(part).twin) {
      link = links.first_edge(part) + slot
      target = links.targets[link]
      keep_first(
        edit first,
        if target >= outlines.size {
          cycle.member_contrast(target - u32(outlines.size), expected)
        } else if @visit(target).link == u32(link) {
          @visit(target).contrast
        } else {
          cycle.member_contrast(@visit(target).twin, expected)
        },
      )
    }

    @visit(part).contrast = first
  }

  @visit(0).contrast
}

// Gives parts their twins breadth first, and goes no further from one whose twin's outline differs.
fn Walk.pair_up(edit self, cycle: Cycle, outlines: [Digest], links: Graph, member: u32) {
  while @reached.pop() is some(part) { @visits[part] = none }
  @visits[0] = Visit { twin: member, link: none }
  @reached.push(0)

  var done = 0
  while done < @reached.size {
    part = @reached[done]
    done += 1
    twin = @visit(part).twin
    @visit(part).contrast = outline_contrast(outlines[part], cycle.outlines[twin])
    if @visit(part).contrast is not none { continue }

    for slot, expected in cycle.links.successors(twin) {
      link = links.first_edge(part) + slot
      target = links.targets[link]
      if target < outlines.size and @visits[target] is none {
        @visits[target] = Visit { twin: expected, link: u32(link) }
        @reached.push(target)
      }
    }
  }
}
