// The bytes that FORMAT.md says to hash, written for proofs. None of this is built, and it shares
// no tags with the code that it describes.
part proofs/format

import ./identity { Identity }
import ./order { Digest }
import ./types { Kind, Shape }

// What an outline says of a child. The first three are identities.
pub spec type Mark = scalar(Shape) | tree(Digest) | member(Digest, u32) | inside_link
pub spec data Child { name: List<u8>, mark: Mark }

pub spec fn mark_of(identity: Identity) -> Mark {
  match identity {
    :scalar(shape) => :scalar(shape)
    :tree(digest) => :tree(digest)
    :member(cycle, position) => :member(cycle.digest, position)
  }
}

spec fn tag_of(kind: Kind) -> u8 {
  match kind {
    :boolean => 'b'
    :unsigned => 'u'
    :signed => 's'
    :float => 'f'
    :text => 't'
    :chars => 'c'
    :list => 'L'
    :array => 'A'
    :optional => 'O'
    :record => 'R'
    :choice => 'C'
  }
}

pub spec fn shape_bytes(shape: Shape) -> [u8] {
  [tag_of(shape.kind)] + big_endian_bytes(shape.width, 4)
}

pub spec fn name_bytes(name: [u8]) -> [u8] { big_endian_bytes(name.size, 4) + name }

pub spec fn mark_bytes(mark: Mark) -> [u8] {
  match mark {
    :scalar(shape) => shape_bytes(shape)
    :tree(digest) => ['#'] + digest
    :member(digest, position) => ['@'] + digest + big_endian_bytes(position, 4)
    :inside_link => ['*']
  }
}

pub spec fn child_bytes(child: Child) -> [u8] { name_bytes(child.name) + mark_bytes(child.mark) }

pub spec fn outline_bytes(shape: Shape, children: [Child]) -> [u8] {
  shape_bytes(shape) + children.flat_map(child => child_bytes(child))
}

// A member of a cycle, with the positions that its inside links lead to.
pub spec data Member { outline: Digest, targets: List<u32> }

pub spec fn positions_bytes(targets: [u32]) -> [u8] {
  targets.flat_map(target => big_endian_bytes(target, 4))
}

pub spec fn member_bytes(member: Member) -> [u8] {
  member.outline + big_endian_bytes(member.targets.size, 4) + positions_bytes(member.targets)
}

spec fn members_bytes(members: [Member]) -> [u8] {
  members.flat_map(member => member_bytes(member))
}

pub spec fn cycle_bytes(members: [Member]) -> [u8] { ['%'] + members_bytes(members) }

// Two identities are written as the same bytes only if they're the same, in every bit of a width.
pub proof fn marks_are_unambiguous(first: Mark, second: Mark) {
  claim if mark_bytes(first) == mark_bytes(second) { first == second }
}

// Rule 2, for one part: two outlines hash the same bytes only if they have the same kind and width,
// and children with the same names and marks. A name of 4 GB is never written.
pub proof fn outlines_are_unambiguous(a: Shape, of_a: [Child], b: Shape, of_b: [Child]) {
  require every child in of_a { child.name.size < 1 << 32 }
  require every child in of_b { child.name.size < 1 << 32 }
  claim if outline_bytes(a, of_a) == outline_bytes(b, of_b) { a == b and of_a == of_b }

  children_read_back(of_a, of_b)
}

// Rule 2, for a cycle: two hash the same bytes only if they have the same outlines and links.
pub proof fn cycles_are_unambiguous(a: [Member], b: [Member]) {
  require every member in a { member.targets.size < 1 << 32 }
  require every member in b { member.targets.size < 1 << 32 }
  claim if cycle_bytes(a) == cycle_bytes(b) { a == b }

  members_read_back(a, b)
}
