// Finds the shortest path that separates two types, by walking both of them breadth first.
//
// Pairs that have been reached are joined in a union-find, as in Hopcroft and Karp's test, and a
// pair that's joined already is skipped. Whatever separates it separates an earlier pair too, by a
// path that's no longer. So the walk takes at most one pair for each part, and not each part with
// each.
part proofs/difference, proofs/shortest

import graph { UnionFind }
import ./body { Body, Span }
import ./definitions { Definitions, Id }
import ./identity
import ./paths { Place, Sight, agree }
import ./spelling
import ./types { Kind, Shape, Unresolved }

pub type Step =
  | field(Text)  // This is also the step into one case of a choice.
  | item         // This goes into a list or an array.
  | content      // This goes into an optional.

// `left` and `right` are what each type has at the end of the path, or none if it lacks that field.
pub data Difference { path: List<Step>, left: Shape?, right: Shape? }

// Writes the path as in "rules[].fare?.amount". It's empty if the types differ at the top. Names
// are spelled as in a text, so none has an ASCII control character, or can pass for other steps.
pub fn Difference.path_text(self) -> Text {
  claim spelling.is_printable(result)

  var text = ""
  for at, step in @path {
    match step {
      :field(name) => {
        if at > 0 { text.add(".") }
        text.add(spelling.of_field(name))
      }
      :item => text.add("[]")
      :content => text.add("?")
    }
  }

  text
}

pub Difference is Shown {
  fn text(self) -> Text {
    claim spelling.is_printable(result)

    contrast = "{describe(@left)} versus {describe(@right)}"
    if @path.is_empty() { contrast } else { "{@path_text()}: {contrast}" }
  }
}

fn describe(found: Shape?) -> Text {
  if found is some(shape) { "{shape}" } else { "no such field" }
}

// A part of a definition. It's never a reference, since those are followed.
data Spot { id: Id, part: u32, shape: Shape, children: Span }

// One of the two types' schemas. `meanings` remembers where its aliases end.
type Side { all: read Definitions, meanings: Map<Id, Id> = Map() }
  claim every alias, end in @meanings { paths.means(@all, alias, end) }

// A pair was reached from the one at position `parent`, through the child with this name.
data Pair { left: Spot, right: Spot, parent: u32, name: Str, path: ProofOnly<List<Step>> }

type Walk {
  pairs: List<Pair> = [],
  numbers: Map<(Bool, Id, u32), u32> = Map(),  // The Bool is true on the left side.
  joined: UnionFind = UnionFind.new(),
}

pub fn between(ours: Definitions, our_id: Id, theirs: Definitions, their_id: Id) -> Difference?
    fails Unresolved {
  spec types = Types.of(ours, our_id, theirs, their_id)

  claim if succeeds and result is some(found) { types.are_separated_by(found) }
  claim if succeeds and paths.are_identities_right(types.ours, types.theirs) {
    types.agree_short_of(result)
  }

  claim if fails { types.meet_broken_name_first() }

  var left = Side { all: ours }, right = Side { all: theirs }, walk = Walk {}
  proof broken_at(types, [])
  top = Pair {
    left: left.spot(our_id, 0),
    right: right.spot(their_id, 0),
    parent: 0,
    name: "",
    path: proof_only([]),
  }

  if top.left.shape != top.right.shape {
    return Difference { path: [], left: top.left.shape, right: top.right.shape }
  }

  walk.offer(top, ours, theirs)
  proof top_is_covered(types, walk.pairs)
  var parent: u32 = 0
  while parent < walk.pairs.size {
    invariant identical(left.all, ours)
      and identical(right.all, theirs)
      and are_reached(types, walk.pairs)

    invariant walk.is_joined_soundly(ours, theirs) and is_searched_to(types, walk.pairs, parent)

    spec pair = walk.pairs[parent]
    var our_fields = Fields.of(ours, walk.pairs[parent].left)
    var their_fields = Fields.of(theirs, walk.pairs[parent].right)
    while first_name(our_fields.name(), their_fields.name()) is some(name) {
      invariant identical(left.all, ours)
        and identical(right.all, theirs)
        and are_reached(types, walk.pairs)
      invariant parent < walk.pairs.size and identical(walk.pairs[parent], pair)
      invariant our_fields.are_of(ours, pair.left) and their_fields.are_of(theirs, pair.right)
      invariant have_same_names(types, pair, our_fields.rest.start - pair.left.children.start)
      invariant our_fields.rest.start - pair.left.children.start
        == their_fields.rest.start - pair.right.children.start

      invariant walk.is_joined_soundly(ours, theirs) and is_searched_to(types, walk.pairs, parent)
      invariant covers_children(
        types,
        walk.pairs,
        pair,
        our_fields.rest.start - pair.left.children.start,
      )

      spec (queued, done) = (walk.pairs, our_fields.rest.start - pair.left.children.start)
      spec onward = pair.path + [paths.step_of(pair.left.shape.kind, name)]
      proof next_name_leads(types, pair, done, name)
      proof nothing_is_shorter(types, walk.pairs, parent)
      proof broken_at(types, onward)
      ours_here = our_fields.take_named(name, edit left)
      theirs_here = their_fields.take_named(name, edit right)
      if ours_here is some(a) and theirs_here is some(b) and a.shape == b.shape {
        walk.offer(Pair { left: a, right: b, parent, name, path: proof_only(onward) }, ours, theirs)
        proof one_more_child(types, queued, walk.pairs, parent, done)
      } else {
        path = walk.path_to(parent, name)
        return Difference { path, left: ours_here?.shape, right: theirs_here?.shape }
      }
    }

    proof one_more_pair(types, walk.pairs, parent)
    parent += 1
  }

  proof nothing_is_shorter(types, walk.pairs, parent)
  none
}

// Queues a pair whose shapes agree, unless nothing new could be learned from it.
fn Walk.offer(edit self, take pair: Pair, ours: Definitions, theirs: Definitions) {
  proved require @is_joined_soundly(ours, theirs) and pair.left.shape == pair.right.shape
  proved require is_real(ours, pair.left) and is_real(theirs, pair.right)
  claim identical(@pairs, old @pairs) or identical(@pairs, old @pairs + [old pair])
  claim @is_joined_soundly(ours, theirs)
  claim covers(ours, theirs, @pairs, old pair.left.place(), old pair.right.place())

  Pair { left, right, .. } = pair
  if left.children.start == left.children.end and right.children.start == right.children.end {
    proof leaves_agree(ours, theirs, pair)
    return
  }

  if left.part == 0
      and right.part == 0
      and ours.identity(left.id) is some(a)
      and theirs.identity(right.id) is some(b)
      and identity.is_same(a, b) {
    return
  }

  our_number = @number(true, left)
  their_number = @number(false, right)
  proof numbering_is_sound(ours, theirs, self, old self)
  spec (numbered, offered) = (self, pair)
  if @joined.union(our_number, their_number) { @pairs.push(pair) }
  proof joining_is_sound(ours, theirs, self, numbered, offered, our_number, their_number)
}

fn Walk.number(edit self, is_left: Bool, spot: Spot) -> u32 {
  proved require @is_numbered()
  claim @is_numbered()
    and @only_adds_numbers(old self)
    and @numbers.get((is_left, spot.id, spot.part)) == result

  @numbers.get_or_insert((is_left, spot.id, spot.part), u32(@numbers.size))
}

// The path to the child with this name, of the pair at position `parent`.
fn Walk.path_to(self, parent: u32, name: Str) -> List<Step> {
  proved require are_chained(@pairs) and parent < @pairs.size
  claim result == @pairs[parent].path + [paths.step_of(@pairs[parent].left.shape.kind, name)]

  var path: List<Step> = [step_into(@pairs[parent].left.shape.kind, name)], at = parent
  while at != 0 {
    invariant @pairs[at].path + path.reversed()
      == @pairs[parent].path + [paths.step_of(@pairs[parent].left.shape.kind, name)]

    pair = @pairs[at]
    path.push(step_into(@pairs[pair.parent].left.shape.kind, pair.name))
    at = pair.parent
  }

  path.reverse()
  path
}

fn step_into(kind: Kind, name: Str) -> Step {
  match kind {
    :record | :choice => :field(name)
    :list | :array => :item
    :optional => :content
    :boolean | :unsigned | :signed | :float | :text | :chars => panic("a scalar has no children")
  }
}

// The children of a part that are still to be compared, in the order of their names.
type Fields { id: Id, body: read Body, rest: Span }

fn Fields.of(all: Definitions, spot: Spot) -> Fields fails Unresolved {
  Fields { id: spot.id, body: all.body(spot.id), rest: spot.children }
}

fn Fields.name(self) -> Str? {
  if @rest.start < @rest.end { @body.name(@rest.start) } else { none }
}

fn Fields.take_named(edit self, name: Str, edit side: Side) -> Spot? fails Unresolved {
  if @name() != name { return none }
  @rest.start += 1
  side.spot(@id, @rest.start - 1)
}

fn first_name(ours: Str?, theirs: Str?) -> Str? {
  if ours is some(a) and theirs is some(b) and b < a { b } else { ours else theirs }
}

fn Side.spot(edit self, start: Id, child: u32) -> Spot fails Unresolved {
  claim identical(@all, old @all)
  claim if succeeds {
    is_real(@all, result) and paths.place_of(@all, start, child) == :part(result.id, result.part)
  } else {
    paths.place_of(@all, start, child) == :broken
  }

  var id = start, part = child
  if @all.body(id).parts[part].form is :reference(mention) {
    target = @all.entries[id].uses[mention].target
    proof place_of_target(@all, id, part, target)
    (id, part) = (@meaning(target), 0)
  }

  match @all.body(id).parts[part].form {
    :scalar(shape) => Spot { id, part, shape, children: Span { start: 0, end: 0 } }
    :compound(shape, children) => Spot { id, part, shape, children }
    :reference(_) => panic("a name's meaning isn't an alias")
  }
}

// Follows aliases to a definition that isn't one.
fn Side.meaning(edit self, start: Id) -> Id fails Unresolved {
  claim identical(@all, old @all)
  claim if succeeds { paths.means(@all, start, result) } else { paths.has_no_meaning(@all, start) }

  var passed = Set<Id>(), id = start
  proof paths.meaning_of_each(@all, id)
  while @all.body(id).parts[0].form is :reference(mention) {
    invariant have_same_meaning(@all, start, id) and is_one_step(@all, id)
    invariant every alias in passed { have_same_meaning(@all, alias, id) }
    invariant paths.target_at(@all, id, 0) is none
      or every alias in passed { paths.is_nearer_end(@all, id, alias) }

    proof paths.loop_has_no_meaning(@all, id)
    if not passed.add(id) { fail :alias_loop(@all.entries[id].name) }
    spec last = id
    id = @meanings.get(id) else @all.entries[id].uses[mention].target
    proof passes_alias(@all, passed, last, id)
  }

  for alias in passed { @meanings[alias] = id }
  id
}

// The two types that are being compared.
pub spec data Types { ours: Definitions, left: Place, theirs: Definitions, right: Place }

pub spec fn Types.of(ours: Definitions, our_id: Id, theirs: Definitions, their_id: Id) -> Types {
  Types {
    ours,
    left: paths.place_of(ours, our_id, 0),
    theirs,
    right: paths.place_of(theirs, their_id, 0),
  }
}

// The path leads to just what's reported on each side, and those differ.
pub spec fn Types.are_separated_by(self, found: Difference) -> Bool {
  paths.sight(@ours, @left, found.path) == :found(found.left)
    and paths.sight(@theirs, @right, found.path) == :found(found.right)
    and found.left != found.right
}

// Every shorter path leads to the same on both sides, or every path does if there's no difference.
// None of those meets a broken name.
pub spec fn Types.agree_short_of(self, found: Difference?) -> Bool {
  every path: List<Step> {
    (found is some(difference) and path.size >= difference.path.size)
      or agree(@ours, @theirs, @left, @right, path)
  }
}

spec data Route { steps: List<Step> }

// A path meets a broken name, and no shorter one shows a difference that could have been reported.
pub spec fn Types.meet_broken_name_first(self) -> Bool {
  any route: Route {
    @are_broken_at(route.steps) and @agree_before(route.steps.size)
  }
}

spec fn Types.are_broken_at(self, path: [Step]) -> Bool {
  paths.follow(@ours, @left, path) is :broken or paths.follow(@theirs, @right, path) is :broken
}

spec fn Types.agree_before(self, size: Int) -> Bool {
  not paths.are_identities_right(@ours, @theirs) or every path: List<Step> {
    path.size >= size or agree(@ours, @theirs, @left, @right, path)
  }
}
