// Finds which nodes of a graph have the same structure, and puts the rest in the standard order.
//
// To compare two nodes, walk from both of them breadth first, taking links in order, until the
// outlines differ. The node that led to the lesser outline comes first. That depends only on what
// can be seen from the nodes, and not on how they're numbered or how often a cycle is unrolled.
//
// The nodes start in blocks of equal outlines, and round k splits the blocks whose nodes first
// differ k links away. A round looks only at links into the blocks that the last one split, and
// leaves out the largest piece of each. So a link is looked at no more than log2(nodes) times.
import graph { Graph }

pub type Digest = [u8; 32]

// Each node has a rank. Ranks count up from 0 with no gaps, and two nodes share one exactly when no
// walk tells them apart. `depths[r]` is how many links away ranks r - 1 and r first differ.
pub data Ranking { ranks: List<u32>, depths: List<u32> }

// Nodes with equal outlines must have equally many links.
pub fn rank(outlines: [Digest], links: Graph) -> Ranking {
  require outlines.size == links.node_count

  var partition = Partition.by_outline(outlines)
  if not partition.is_discrete() { partition.refine(Arrivals.of(links)) }
  partition.ranking()
}

// Each block is a run of `nodes`, and the runs are in the standard order as far as it's known.
type Partition {
  nodes: List<u32>,
  places: List<Place>,
  blocks: List<Block>,
  round: u32 = 0,
  split_runs: List<Run>,  // These were whole blocks when this round began.
  touched: List<u32> = [],
}

data Place { position: u32, block: u32 }
data Run { start: u32, end: u32 }

// `round` is the last one that made or split the block, and `depth` is the one that parted it from
// the block before. `moved` is 0 except during a split.
data Block { start: u32, end: u32, round: u32 = 0, depth: u32 = 0, moved: u32 = 0 }

// Says that link number `slot` of a node leads into `piece`, which is a part of a split block. If
// that piece is after the largest one, the node belongs after the others in its own block.
data Mark { node: u32, slot: u32, piece: u32, is_after: Bool }

fn Partition.by_outline(outlines: [Digest]) -> Partition {
  var nodes = sorted_nodes(outlines), blocks = List<Block>()
  var places = List.filled(nodes.size, Place { position: 0, block: 0 })
  for position, node in nodes {
    if position == 0 or outlines[node] != outlines[nodes[position - 1]] {
      blocks.push(Block { start: u32(position), end: u32(position) })
    }

    blocks[blocks.size - 1].end += 1
    places[node] = Place { position: u32(position), block: u32(blocks.size - 1) }
  }

  Partition { split_runs: [Run { start: 0, end: u32(nodes.size) }], nodes, places, blocks }
}

// A radix sort on the first seven bytes nearly always does the whole job.
fn sorted_nodes(outlines: [Digest]) -> List<u32> {
  var keyed = List.filled_by(outlines.size, node => (outlines[node].load_be64(0) >> 8, u32(node)))
  keyed.sort_by_int(((prefix, _)) => Int(prefix))

  var nodes = keyed.map(((_, node)) => node)
  for at in 1..keyed.size {
    if keyed[at].0 == keyed[at - 1].0 and outlines[nodes[at]] != outlines[nodes[at - 1]] {
      nodes.sort_with((a, b) => outlines[a].less(outlines[b]))
      break
    }
  }

  nodes
}

fn Partition.is_discrete(self) -> Bool { @blocks.size == @nodes.size }

fn Partition.block_at(self, position: u32) -> Block { @blocks[@places[@nodes[position]].block] }

fn Partition.refine(edit self, arrivals: Arrivals) {
  var marks = List<Mark>()
  while not @split_runs.is_empty() and not @is_discrete() {
    marks.clear()
    for run in @split_runs { @mark_links_into(run, arrivals, edit marks) }
    @split_runs.clear()
    @round += 1

    // Earlier links have the first say. The sort is stable, so each piece's marks stay together.
    marks.sort_by_int(mark => mark.slot)
    var start = 0
    for end in 1..=marks.size {
      first = marks[start]
      if end == marks.size or marks[end].piece != first.piece or marks[end].slot != first.slot {
        @split_off(marks[start..end], first.is_after)
        start = end
      }
    }
  }
}

// Pieces are taken from the outside in, since each split moves nodes to an end of what's left.
fn Partition.mark_links_into(self, run: Run, arrivals: Arrivals, edit marks: List<Mark>) {
  var largest = @block_at(run.start), at = largest.end
  while at < run.end {
    piece = @block_at(at)
    if piece.end - piece.start > largest.end - largest.start { largest = piece }
    at = piece.end
  }

  for position in run.start..largest.start { @mark_links_to(position, false, arrivals, edit marks) }
  for position in reverse largest.end..run.end {
    @mark_links_to(position, true, arrivals, edit marks)
  }
}

fn Partition.mark_links_to(
  self,
  position: Int,
  is_after: Bool,
  arrivals: Arrivals,
  edit marks: List<Mark>,
) {
  target = @nodes[position]
  piece = @places[target].block
  for link in arrivals.at(target) {
    marks.push(Mark { node: link.source, slot: link.slot, piece, is_after })
  }
}

// Moves the marked nodes to one end of their blocks, where they become blocks of their own.
fn Partition.split_off(edit self, marks: [Mark], is_after: Bool) {
  for mark in marks {
    place = @places[mark.node]
    edit block = @blocks[place.block]
    if block.moved == 0 { @touched.push(place.block) }
    position = if is_after { block.end - 1 - block.moved } else { block.start + block.moved }
    block.moved += 1

    @places[@nodes[position]].position = place.position
    @places[mark.node].position = position
    @nodes.swap(position, place.position)
  }

  while @touched.pop() is some(index) {
    edit block = @blocks[index]
    moved = replace(edit block.moved, 0)
    if moved == block.end - block.start { continue }
    if block.round != @round { @split_runs.push(Run { start: block.start, end: block.end }) }
    block.round = @round

    start = if is_after { block.end - moved } else { block.start }
    depth = if is_after { @round } else { replace(edit block.depth, @round) }
    if is_after { block.end -= moved } else { block.start += moved }
    for node in @nodes[start..start + moved] { @places[node].block = u32(@blocks.size) }
    @blocks.push(Block { start, end: start + moved, round: @round, depth })
  }
}

fn Partition.ranking(self) -> Ranking {
  var ranks = List.filled(@nodes.size, u32(0)), depths = List<u32>(), start: u32 = 0
  while start < @nodes.size {
    block = @block_at(start)
    for node in @nodes[start..block.end] { ranks[node] = u32(depths.size) }
    depths.push(block.depth)
    start = block.end
  }

  Ranking { ranks, depths }
}

// The links of a graph, filed by where they lead.
type Arrivals { starts: List<u32>, links: List<Arrival> }
data Arrival { source: u32, slot: u32 }

fn Arrivals.of(links: Graph) -> Arrivals {
  var starts = List.filled(links.node_count + 1, u32(0))
  for target in links.targets { starts[target] += 1 }
  for node in 1..starts.size { starts[node] += starts[node - 1] }

  var filed = List.filled(links.targets.size, Arrival { source: 0, slot: 0 })
  for source in reverse 0..links.node_count {
    for slot, target in reverse links.successors(source) {
      starts[target] -= 1
      filed[starts[target]] = Arrival { source: u32(source), slot: u32(slot) }
    }
  }

  Arrivals { starts, links: filed }
}

fn Arrivals.at(self, node: Int) -> [Arrival] { @links[@starts[node]..@starts[node + 1]] }
