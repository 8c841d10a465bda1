// A slow and plain version of the package, written from SPEC.md and FORMAT.md. It shares no code
// with the real one. Every name has to be defined, and none may be an alias for itself.
import sha256
import typeprint { Field, Type }

pub type Definitions = Map<Text, Type>

// `children` is sorted by name.
pub data Part { tag: u8, width: u32, children: List<(Text, Int)> }
pub data Model { parts: List<Part> = [], seen: List<Type> = [] }

// Adds a type's parts, and returns the number of its first. A model holds one set of definitions.
pub fn Model.add(edit self, definitions: Definitions, whole: Type) -> Int {
  if whole is :named(name) { return @add(definitions, definitions[name]) }
  if @seen.find(whole) is some(number) { return number }

  number = @parts.size
  (tag, width, fields) = take_apart(whole)
  @seen.push(whole)
  @parts.push(Part { tag, width, children: [] })
  for (name, inner) in fields.sorted_by(field => field.0[..]) {
    child = @add(definitions, inner)
    @parts[number].children.push((name, child))
  }

  number
}

fn take_apart(whole: Type) -> (u8, u32, List<Field>) {
  match whole {
    :boolean => ('b', 0, [])
    :unsigned(width) => ('u', width, [])
    :signed(width) => ('s', width, [])
    :float(width) => ('f', width, [])
    :text => ('t', 0, [])
    :chars(width) => ('c', width, [])
    :list(item) => ('L', 0, [("", item)])
    :array(width, item) => ('A', width, [("", item)])
    :optional(item) => ('O', 0, [("", item)])
    :record(fields) => ('R', 0, fields)
    :choice(fields) => ('C', 0, fields)
    :named(_) => panic("names are looked up first")
  }
}

// Whether every path leads from both parts to the same shape and names.
pub fn Model.is_same(self, first: Int, second: Int) -> Bool {
  var pairs: List<(Int, Int)> = [(first, second)], at = 0
  while at < pairs.size {
    a = @parts[pairs[at].0]
    b = @parts[pairs[at].1]
    at += 1
    if a.tag != b.tag or a.width != b.width or a.children.size != b.children.size { return false }
    for slot, (name, child) in a.children {
      if name != b.children[slot].0 { return false }
      pairs.push_unique((child, b.children[slot].1))
    }
  }

  true
}

// The names along the first of the shortest paths that separate two parts, and where each side
// ends.
pub data Separation { names: List<Text>, left: Int?, right: Int? }

// Tries every path in turn, apart from those that come back to a pair of parts.
pub fn Model.separation(self, first: Int, second: Int) -> Separation? {
  var waiting = Deque<Separation>(), tried = Set<(Int, Int)>()
  waiting.push_back(Separation { names: [], left: first, right: second })
  while waiting.pop_front() is some(path) {
    (some(left), some(right)) = (path.left, path.right) else return path
    if @parts[left].tag != @parts[right].tag or @parts[left].width != @parts[right].width {
      return path
    }

    if not tried.add((left, right)) { continue }

    ours = Map.of_pairs(@parts[left].children)
    theirs = Map.of_pairs(@parts[right].children)
    for name in (ours.keys() + theirs.keys()).sorted() {
      waiting.push_back(Separation {
        names: path.names + [name],
        left: ours.get(name),
        right: theirs.get(name),
      })
    }
  }

  none
}

// Returns the fingerprint of each part.
pub fn Model.fingerprints(self) -> List<u64> {
  firsts = List.filled_by(@parts.size, part => {
    var first = 0
    while not @is_same(first, part) { first += 1 }
    first
  })

  parts = @parts.map(part => {
    Part { ..part, children: part.children.map(((name, child)) => (name, firsts[child])) }
  })

  var merged = Merged { reached: List.filled_by(parts.size, part => reached(parts, part)), parts }
  firsts.map(part => sha256.sha256(merged.identity(part)).load_be64(0))
}

// The parts that are one or more links away.
fn reached(parts: [Part], start: Int) -> List<Int> {
  var found = List<Int>(), waiting: List<Int> = [start]
  while waiting.pop() is some(part) {
    for (_, child) in parts[part].children {
      if not found.has(child) { waiting.push(child) }
      found.push_unique(child)
    }
  }

  found
}

type Merged { parts: List<Part>, reached: List<List<Int>>, known: Map<Int, List<u8>> = Map() }

fn Merged.shape(self, part: Int) -> List<u8> {
  concat([[@parts[part].tag], @parts[part].width.be_bytes()])
}

fn Merged.inside_links(self, part: Int) -> List<Int> {
  @parts[part].children.map(child => child.1).filter(child => @reached[child].has(part))
}

fn Merged.outline(edit self, part: Int) -> List<u8> {
  var bytes = @shape(part)
  for (name, child) in copy @parts[part].children {
    bytes.put_be32(u32(name.size))
    bytes.extend(name)
    if @reached[child].has(part) { bytes.push('*') } else { bytes.append(@identity(child)) }
  }

  concat([sha256.sha256(bytes)])
}

fn Merged.identity(edit self, part: Int) -> List<u8> {
  if @parts[part].tag is 'a'..='z' { return @shape(part) }
  if @known.get(part) is some(identity) { return identity }

  var members = @reached[part].filter(other => @reached[other].has(part))
  if members.is_empty() { @known[part] = concat(["#", @outline(part)]) }

  outlines = Map.of(members, member => (member, @outline(member)))
  members.sort_with((a, b) => @is_before(outlines, a, b))

  var bytes = concat(["%"])
  for member in members {
    bytes.extend(outlines[member])
    bytes.put_be32(u32(@inside_links(member).size))
    for target in @inside_links(member) {
      bytes.put_be32(u32(members.find(target) else panic("an inside link leads to a member")))
    }
  }

  for position, member in members {
    @known[member] = concat(["@", sha256.sha256(bytes), u32(position).be_bytes()])
  }

  @known[part]
}

fn Merged.is_before(self, outlines: Map<Int, List<u8>>, first: Int, second: Int) -> Bool {
  var pairs: List<(Int, Int)> = [(first, second)], at = 0
  while at < pairs.size {
    (a, b) = pairs[at]
    at += 1
    if outlines[a] != outlines[b] { return outlines[a] < outlines[b] }
    for slot, target in @inside_links(a) { pairs.push_unique((target, @inside_links(b)[slot])) }
  }

  false
}

// Returns the fingerprint of each definition.
pub fn fingerprints(definitions: Definitions) -> Map<Text, u64> {
  var model = Model {}
  roots = definitions.map((name, whole) => (name, model.add(definitions, whole)))
  all = model.fingerprints()
  Map.of(roots, ((name, root)) => (name, all[root]))
}

// The names that a name leads to, itself included. These needn't be defined.
pub fn names_reached(definitions: Definitions, start: Str) -> Set<Text> {
  var found = Set<Text>(), waiting: List<Type> = [:named(start)]
  while waiting.pop() is some(whole) {
    if whole is :named(name) {
      if not found.has(name) and definitions.get(name) is some(inner) { waiting.push(inner) }
      found.add(name)
    } else {
      for (_, inner) in take_apart(whole).2 { waiting.push(inner) }
    }
  }

  found
}

pub fn is_alias_loop(definitions: Definitions, start: Str) -> Bool {
  var name: Text = start
  for _ in 0..definitions.size {
    some(:named(next)) = definitions.get(name) else return false
    if next == start { return true }
    name = next
  }

  false
}
