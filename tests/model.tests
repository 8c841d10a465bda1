// A slow and plain version of the package, written from SPEC.md and FORMAT.md. It shares no code
// with the real one. Only a type that reaches no broken name can be given a fingerprint.
import sha256
import typeprint { Field, Step, Type, Unresolved }

pub type Definitions = Map<Text, Type>

// `children` is sorted by name.
pub data Part { tag: u8, width: u32, children: List<(Text, Int)> }
pub data Model { parts: List<Part> = [], seen: List<(Type, Int)> = [] }

// The tag of a name that's undefined, or is an alias for itself. Such a part equals no other.
const broken_tag: u8 = '!'

// Adds a type's parts, and returns the number of its first.
pub fn Model.add(edit self, definitions: Definitions, whole: Type) -> Int {
  if whole is :named(name) {
    if definitions.has(name) and not is_alias_loop(definitions, name) {
      return @add(definitions, definitions[name])
    }

    @parts.push(Part { tag: broken_tag, width: 0, children: [] })
    return @parts.size - 1
  }

  if @seen.first_where(each => each.0 == whole) is some((_, number)) { return number }

  number = @parts.size
  (tag, width, fields) = take_apart(whole)
  @seen.push((whole, number))
  @parts.push(Part { tag, width, children: [] })
  for (name, inner) in fields.sorted_by(field => field.0[..]) {
    child = @add(definitions, inner)
    @parts[number].children.push((name, child))
  }

  number
}

// The types that are added from now on may use the same names for other things.
pub fn Model.start_another_schema(edit self) { @seen.clear() }

pub fn Model.is_broken(self, part: Int?) -> Bool {
  part is some(at) and @parts[at].tag == broken_tag
}

fn take_apart(whole: Type) -> (u8, u32, List<Field>) {
  match whole {
    :boolean => ('b', 0, [])
    :unsigned(width) => ('u', width, [])
    :signed(width) => ('s', width, [])
    :float(width) => ('f', width, [])
    :text => ('t', 0, [])
    :chars(width) => ('c', width, [])
    :list(item) => ('L', 0, [("", item)])
    :array(width, item) => ('A', width, [("", item)])
    :optional(item) => ('O', 0, [("", item)])
    :record(fields) => ('R', 0, fields)
    :choice(fields) => ('C', 0, fields)
    :named(_) => panic("names are looked up first")
  }
}

// Whether every path leads from both parts to the same shape and names.
pub fn Model.is_same(self, first: Int, second: Int) -> Bool {
  var pairs: List<(Int, Int)> = [(first, second)], at = 0
  while at < pairs.size {
    a = @parts[pairs[at].0]
    b = @parts[pairs[at].1]
    at += 1
    if a.tag != b.tag or a.width != b.width or a.children.size != b.children.size { return false }
    for slot, (name, child) in a.children {
      if name != b.children[slot].0 { return false }
      pairs.push_unique((child, b.children[slot].1))
    }
  }

  true
}

// The first of the shortest paths that separate two parts or meet a broken name, and where each
// side ends.
pub data Separation { path: List<Step>, left: Int?, right: Int? }

// Tries every path in turn, apart from those that come back to a pair of parts.
pub fn Model.separation(self, first: Int, second: Int) -> Separation? {
  var waiting = Deque<Separation>(), tried = Set<(Int, Int)>()
  waiting.push_back(Separation { path: [], left: first, right: second })
  while waiting.pop_front() is some(next) {
    (some(left), some(right)) = (next.left, next.right) else return next
    if @parts[left].tag != @parts[right].tag or @parts[left].width != @parts[right].width {
      return next
    }

    if @is_broken(left) { return next }
    if not tried.add((left, right)) { continue }

    ours = Map.of_pairs(@parts[left].children)
    theirs = Map.of_pairs(@parts[right].children)
    for name in (ours.keys() + theirs.keys()).sorted() {
      step: Step = match @parts[left].tag {
        'L' | 'A' => :item
        'O' => :content
        else => :field(name)
      }

      waiting.push_back(Separation {
        path: next.path + [step],
        left: ours.get(name),
        right: theirs.get(name),
      })
    }
  }

  none
}

// Returns the fingerprint of each part.
pub fn Model.fingerprints(self) -> List<u64> {
  firsts = List.filled_by(@parts.size, part => {
    var first = 0
    while not @is_same(first, part) { first += 1 }
    first
  })

  parts = @parts.map(part => {
    Part { ..part, children: part.children.map(((name, child)) => (name, firsts[child])) }
  })

  var merged = Merged { reached: List.filled_by(parts.size, part => reached(parts, part)), parts }
  firsts.map(part => sha256.sha256(merged.identity(part)).load_be64(0))
}

// The parts that are one or more links away.
fn reached(parts: [Part], start: Int) -> List<Int> {
  var found = List<Int>(), waiting: List<Int> = [start]
  while waiting.pop() is some(part) {
    for (_, child) in parts[part].children {
      if not found.has(child) { waiting.push(child) }
      found.push_unique(child)
    }
  }

  found
}

type Merged { parts: List<Part>, reached: List<List<Int>>, known: Map<Int, List<u8>> = Map() }

fn Merged.shape(self, part: Int) -> List<u8> {
  concat([[@parts[part].tag], @parts[part].width.be_bytes()])
}

fn Merged.inside_links(self, part: Int) -> List<Int> {
  @parts[part].children.map(child => child.1).filter(child => @reached[child].has(part))
}

fn Merged.outline(edit self, part: Int) -> List<u8> {
  var bytes = @shape(part)
  for (name, child) in copy @parts[part].children {
    bytes.put_be32(u32(name.size))
    bytes.extend(name)
    if @reached[child].has(part) { bytes.push('*') } else { bytes.append(@identity(child)) }
  }

  concat([sha256.sha256(bytes)])
}

fn Merged.identity(edit self, part: Int) -> List<u8> {
  if @parts[part].tag is 'a'..='z' { return @shape(part) }
  if @known.get(part) is some(identity) { return identity }

  var members = @reached[part].filter(other => @reached[other].has(part))
  if members.is_empty() { @known[part] = concat(["#", @outline(part)]) }

  outlines = Map.of(members, member => (member, @outline(member)))
  members.sort_with((a, b) => @is_before(outlines, a, b))

  var bytes = concat(["%"])
  for member in members {
    bytes.extend(outlines[member])
    bytes.put_be32(u32(@inside_links(member).size))
    for target in @inside_links(member) {
      bytes.put_be32(u32(members.find(target) else panic("an inside link leads to a member")))
    }
  }

  for position, member in members {
    @known[member] = concat(["@", sha256.sha256(bytes), u32(position).be_bytes()])
  }

  @known[part]
}

fn Merged.is_before(self, outlines: Map<Int, List<u8>>, first: Int, second: Int) -> Bool {
  var pairs: List<(Int, Int)> = [(first, second)], at = 0
  while at < pairs.size {
    (a, b) = pairs[at]
    at += 1
    if outlines[a] != outlines[b] { return outlines[a] < outlines[b] }
    for slot, target in @inside_links(a) { pairs.push_unique((target, @inside_links(b)[slot])) }
  }

  false
}

// Returns the fingerprint of each definition.
pub fn fingerprints(definitions: Definitions) -> Map<Text, u64> {
  var model = Model {}
  roots = definitions.map((name, whole) => (name, model.add(definitions, whole)))
  all = model.fingerprints()
  Map.of(roots, ((name, root)) => (name, all[root]))
}

// The names that a name leads to, itself included. These needn't be defined.
pub fn names_reached(definitions: Definitions, start: Str) -> Set<Text> {
  var found = Set<Text>(), waiting: List<Type> = [:named(start)]
  while waiting.pop() is some(whole) {
    if whole is :named(name) {
      if not found.has(name) and definitions.get(name) is some(inner) { waiting.push(inner) }
      found.add(name)
    } else {
      for (_, inner) in take_apart(whole).2 { waiting.push(inner) }
    }
  }

  found
}

pub fn is_alias_loop(definitions: Definitions, start: Str) -> Bool {
  var name: Text = start
  for _ in 0..definitions.size {
    some(:named(next)) = definitions.get(name) else return false
    if next == start { return true }
    name = next
  }

  false
}

// Whether this is a true reason for a type to have no fingerprint.
pub fn is_problem_of(definitions: Definitions, name: Str, problem: Unresolved) -> Bool {
  reached = names_reached(definitions, name)
  match problem {
    :undefined(other) => reached.has(other) and not definitions.has(other)
    :alias_loop(other) => reached.has(other) and is_alias_loop(definitions, other)
  }
}

// The broken names that any of these types reach, each once, in the order of their bytes.
pub fn broken_names(definitions: Definitions, starts: [Text]) -> List<Unresolved> {
  var reached = Set<Text>(), broken = List<Unresolved>()
  for start in starts { reached.add_all(names_reached(definitions, start)) }
  for name in reached.keys().sorted() {
    if not definitions.has(name) { broken.push(:undefined(name)) }
    if is_alias_loop(definitions, name) { broken.push(:alias_loop(name)) }
  }

  broken
}
