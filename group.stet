// Hashes a group of definitions that all reach one another, or a lone one that's on no cycle.
// Everything else that the group refers to has been hashed already.
import graph { Graph }
import sha256
import ./body { Body, Span }
import ./cycle { Cycle }
import ./format { Child, Mark }
import ./identity { Identity, Writer }
import ./order { Digest }
import ./types { Shape }

// What a reference or a part stands for.
pub type Value =
  | known(Identity)
  | peer(u32)  // This is the definition at that position in the group.
  | node(u32)  // This is a record, a list or the like that's on the group's loop.

// It's cleared and used again for each group, so a definition that's on no cycle allocates nothing.
pub type Group {
  values: List<Value> = [],  // There's one for each part of each definition.
  roots: List<u32> = [],     // These say where each definition's values start.
  nodes: List<Node> = [],
  writer: Writer = Writer.new(),
  targets: List<u32> = [],  // These are the inside links of the last outline.
}
  claim @writer.bytes.is_empty()

data Node { peer: u32, shape: Shape, children: Span }

pub fn Group.new() -> Group { Group {} }

pub fn Group.clear(edit self) {
  @values.clear()
  @roots.clear()
  @nodes.clear()
}

// Adds a definition, and hashes those of its parts that don't lead back into the group.
pub fn Group.add(edit self, body: Body, value_of_mention: fn(u32) -> Value) {
  peer = u32(@roots.size)
  root = @values.size
  @roots.push(u32(root))
  @values.grow_by(body.parts.size, :peer(peer))

  for index, part in reverse body.parts {
    @values[root + index] = match part.form {
      :scalar(shape) => :known(:scalar(shape))
      :reference(mention) => value_of_mention(mention)
      :compound(shape, children) => @value_of(Node { peer, shape, children }, body)
    }
  }
}

fn Group.value_of(edit self, node: Node, body: Body) -> Value {
  if not @children(node).all(child => child is :known(_)) {
    @nodes.push(node)
    return :node(u32(@nodes.size - 1))
  }

  if @highest_cycle([node]) is some(cycle) {
    outline = @outline(node, body, cycle.digest, 0)
    if cycle.find_part(outline, @targets) is some(member) { return :known(:member(cycle, member)) }
  }

  :known(:tree(@outline(node, body, none, 0)))
}

// Whether some parts lead back into the group, other than bare aliases.
pub fn Group.has_loop(self) -> Bool { not @nodes.is_empty() }

// Hashes those parts, once every definition has been added.
pub fn Group.close_loop(edit self, bodies: [read Body]) {
  require @has_loop()

  @skip_aliases()

  (cycle, members) = @place_nodes(bodies)
  for root in @roots {
    if @values[root] is :node(node) { @values[root] = :known(:member(cycle, members[node])) }
  }
}

// The identity of the definition at this position. It's none if its loop hasn't been closed, as a
// circle of aliases never is.
pub fn Group.identity(self, peer: Int) -> Identity? {
  if @values[@roots[peer]] is :known(identity) { identity } else { none }
}

// Points each reference straight at a node. Every alias on the way is updated too, so that a long
// chain of them is followed only once.
fn Group.skip_aliases(edit self) {
  for start in 0..@values.size {
    var end = start
    while @values[end] is :peer(peer) { end = @roots[peer] }

    var at = start
    while @values[at] is :peer(peer) {
      next = @roots[peer]
      @values[at] = @values[end]
      at = next
    }
  }
}

// Returns the cycle that the nodes are on, and which member of it each one is.
fn Group.place_nodes(edit self, bodies: [read Body]) -> (Frozen<Cycle>, List<u32>) {
  var height: u32 = 0
  if @highest_cycle(@nodes) is some(highest) {
    (outlines, links) = @draw_loop(bodies, highest.digest)
    if highest.find_loop(outlines, links) is some(members) { return (highest, members) }
    height = highest.height + 1
  }

  (outlines, links) = @draw_loop(bodies, none)
  merged = cycle.merge(outlines, links, height)
  (Frozen.of(take merged.cycle), take merged.members)
}

// Of the cycles that the nodes link to directly, this is the only one that they could be unrolled
// from. If they were, its members would link to all of the others, which makes those lower.
fn Group.highest_cycle(self, nodes: [Node]) -> Frozen<Cycle>? {
  var highest: Frozen<Cycle>? = none
  for node in nodes {
    for child in @children(node) {
      :known(:member(cycle, _)) = child else continue
      if highest is some(other) and other.height >= cycle.height { continue }
      highest = cycle
    }
  }

  highest
}

fn Group.draw_loop(edit self, bodies: [read Body], within: Digest?) -> (List<Digest>, Graph) {
  var outlines = List<Digest>(), links = Graph.new()
  outlines.reserve_exact(@nodes.size)
  for index in 0..@nodes.size {
    node = @nodes[index]
    outlines.push(@outline(node, bodies[node.peer], within, u32(@nodes.size)))
    for target in @targets { links.add(target) }
    links.end_node()
  }

  (outlines, links)
}

// Hashes a node but for its inside links, which are left in `targets`. Those are the links to other
// nodes, and to members of the cycle `within`, which are numbered from `first_member`.
fn Group.outline(edit self, node: Node, body: Body, within: Digest?, first_member: u32) -> Digest {
  // It hashes the bytes that FORMAT.md describes, with the whole of each child's name.
  claim result == sha256.sha256_of(
    format.outline_bytes(node.shape, (old self).described(node, body, within, node.children.end))
  )

  root = @roots[node.peer]
  @targets.clear()
  @writer.add_shape(node.shape)
  for child in node.children.start..node.children.end {
    invariant @writer.bytes
      == format.outline_bytes(node.shape, (old self).described(node, body, within, child))

    @writer.add_name(body.name(child))
    match @values[root + child] {
      :node(target) => {
        @writer.add_inside_link()
        @targets.push(target)
      }
      :known(:member(cycle, member)) if within == cycle.digest => {
        @writer.add_inside_link()
        @targets.push(first_member + member)
      }
      :known(identity) => @writer.add_identity(identity)
      :peer(_) => panic("aliases are skipped before a loop is drawn")
    }
  }

  @writer.finish()
}

fn Group.children(self, node: Node) -> [Value] {
  root = @roots[node.peer]
  @values[root + node.children.start..root + node.children.end]
}

// The names and marks of a node's children that come before part `end`.
spec fn Group.described(self, node: Node, body: Body, within: Digest?, end: Int) -> [Child] {
  root = @roots.get(node.peer) else 0
  range_list(node.children.start, end).map(part => {
    Child { name: body.name_of(part), mark: mark_of(@values.get(root + part), within) }
  })
}

spec fn mark_of(value: Value?, within: Digest?) -> Mark {
  some(:known(identity)) = value else return :inside_link
  if identity is :member(cycle, _) and within == cycle.digest { return :inside_link }
  format.mark_of(identity)
}
