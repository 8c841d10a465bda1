// What's known about a type once it has been hashed, and the bytes that are hashed to find that
// out.
import sha256
import ./cycle { Cycle }
import ./format
import ./order { Digest }
import ./types { Shape }

// Two types have the same structure when their identities are written as the same bytes. Digests
// are kept whole, so that two parts that share a short fingerprint aren't mistaken for each other.
pub type Identity =
  | scalar(Shape)
  | tree(Digest)  // This is the outline of a part that's on no cycle, though it may lead to some.
  | member(Frozen<Cycle>, u32)

pub fn is_same(first: Identity, second: Identity) -> Bool {
  claim result == (format.mark_of(first) == format.mark_of(second))

  match first {
    :scalar(shape) => second is :scalar(other) and other == shape
    :tree(digest) => second is :tree(other) and other == digest
    :member(cycle, member) => {
      second is :member(other, position) and position == member and other.digest == cycle.digest
    }
  }
}

const tree_tag: u8 = '#'
const member_tag: u8 = '@'
const inside_tag: u8 = '*'

// Builds one hash after another in the same memory.
pub type Writer { pub readonly bytes: List<u8> }

pub fn Writer.new() -> Writer { Writer { bytes: [] } }

pub fn Writer.add_shape(edit self, shape: Shape) {
  claim @bytes == old @bytes + format.shape_bytes(shape)

  @bytes.push(shape.kind.tag)
  @bytes.put_be32(shape.width)
}

pub fn Writer.add_name(edit self, name: Str) {
  claim @bytes == old @bytes + format.name_bytes(name) and name.size < 1 << 32

  @bytes.put_be32(u32(name.size))
  @bytes.extend(name)
}

pub fn Writer.add_identity(edit self, identity: Identity) {
  claim @bytes == old @bytes + format.mark_bytes(format.mark_of(identity))

  match identity {
    :scalar(shape) => @add_shape(shape)
    :tree(digest) => {
      @bytes.push(tree_tag)
      @bytes.extend(digest)
    }
    :member(cycle, member) => {
      @bytes.push(member_tag)
      @bytes.extend(cycle.digest)
      @bytes.put_be32(member)
    }
  }
}

// Stands in for a child that's on the same cycle, and so can't be hashed first.
pub fn Writer.add_inside_link(edit self) {
  claim @bytes == old @bytes + format.mark_bytes(:inside_link)

  @bytes.push(inside_tag)
}

pub fn Writer.finish(edit self) -> Digest {
  claim result == sha256.sha256_of(old @bytes) and @bytes.is_empty()

  digest = sha256.sha256(@bytes)
  @bytes.clear()
  digest
}
