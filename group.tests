import ./types { Type }

// Hashes definitions that are named "0", "1" and so on, and may also refer to `outside` by any
// other name. Returns a digest of each one's identity.
fn digests(types: [Type], outside: Identity = :scalar(Shape { kind: :text })) -> List<Digest?> {
  hashed(types, outside).map(identity => identity.map(known => digest_of(known)))
}

fn hashed(types: [Type], outside: Identity) -> List<Identity?> {
  var group = Group.new(), bodies = List<Body>()
  for whole in types {
    flat = body.flatten(whole)
    group.add(flat.body, mention => {
      if flat.mentions[mention].to_int() is some(peer) { :peer(u32(peer)) } else { :known(outside) }
    })

    bodies.push(flat.body)
  }

  var borrowed = List<read Body>()
  for each in bodies { borrowed.push(each) }
  if group.has_loop() { group.close_loop(borrowed) }
  List.filled_by(types.size, peer => group.identity(peer))
}

fn digest_of(identity: Identity) -> Digest {
  var writer = Writer.new()
  writer.add_identity(identity)
  writer.finish()
}

test "a reference is hashed as what it refers to" {
  expect digests([:list(:named("outside"))]) == digests([:list(:text)])
  expect digests([:list(:named("outside"))]) != digests([:list(:boolean)])
}

test "aliases and unrolling within a group change nothing" {
  [nested] = digests([:list(:named("0"))]) else panic("there's one definition")
  expect nested is not none
  expect digests([:named("1"), :named("2"), :list(:list(:named("0")))]) == [nested; 3]
}

test "a circle of aliases has no identity" {
  expect digests([:named("1"), :named("0")]) == [none, none]
}

fn pair(left: Type, right: Type) -> Type { :record([("left", left), ("right", right)]) }

test "a group that's unrolled from an earlier cycle joins it" {
  tree = try hashed([pair(:named("0"), :named("0"))], :scalar(Shape { kind: :text }))[0]
  expect digests([pair(:named("tree"), :named("tree"))], tree)[0] == digest_of(tree)
  expect digests([pair(:named("0"), :named("tree"))], tree)[0] == digest_of(tree)
  expect digests([pair(:named("0"), :list(:named("tree")))], tree)[0] != digest_of(tree)
}
