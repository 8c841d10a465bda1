// Stores the named definitions, and the references between them.
part states, terms, proofs/definitions

import ./body { Body, Flattened }
import ./identity { Identity }
import ./types { Unresolved }

// A position in `Definitions.entries`.
pub type Id = u32

pub type Definitions {
  pub readonly ids: Map<Text, Id> = Map(),
  pub readonly entries: List<Entry> = [],
  vacant: List<Id> = [],
}

// A name has an entry for as long as it's defined or mentioned, and a body while it's defined.
pub data Entry {
  name: Text,
  body: Body? = none,
  uses: List<Use> = [],  // There's one for each of the body's mentions.
  mention_count: u32 = 0,
  dependents: List<Dependent> = [],
  state: State = :stale,
}

// A settled definition's use is listed among its target's dependents, at this position.
pub data Use { target: Id, position: u32 = 0 }

pub fn Definitions.new() -> Definitions {
  claim result.is_sound() and result.ids.is_empty()

  Definitions {}
}

pub fn Definitions.id(self, name: Str) -> Id fails Unresolved {
  @ids.get(name) else fail :undefined(name)
}

// A name that's only mentioned has an id, but isn't defined.
pub fn Definitions.defines(self, name: Str) -> Bool {
  claim result == (@body_of(name) is not none)

  @ids.get(name) is some(id) and @entries[id].body is not none
}

pub fn Definitions.body(self, id: Id) -> read Body fails Unresolved {
  @entries[id].body else fail :undefined(@entries[id].name)
}

// Says what's wrong with the name that a broken definition reaches.
pub fn Definitions.problem(self, culprit: Id) -> Unresolved {
  entry = @entries[culprit]
  if entry.body is none { :undefined(entry.name) } else { :alias_loop(entry.name) }
}

// Returns a definition in the form that `define` takes, or none if the name isn't defined.
pub fn Definitions.flattened(self, id: Id) -> Flattened? {
  proved require @is_sound() and id < @entries.size
  claim (result is none) == (@entries[id].body is none)
  claim if result is some(flat) { @has_definition(@entries[id].name, flat) }

  entry = @entries[id]
  body = try entry.body
  var mentions = List<Str>()
  for at, use in entry.uses {
    invariant mentions.size == at

    mentions.push(@entries[use.target].name)
  }

  Flattened { body, mentions }
}

pub fn Definitions.define(edit self, name: Str, take flat: Flattened) {
  proved require @is_sound()
  claim @is_sound()
  claim identical(@body_of(name), some(old flat.body)) and @mentions_are(name, old flat.mentions)
  claim if (old self).has_definition(name, old flat) {
    identical(self, old self)
  } else {
    @is_after_edit(old self, name)
  }

  id = @intern(name, proof_only([]))
  if @is_defined_as(id, flat) { return }
  spec named = self
  @invalidate(id)
  proof same_graph_is_tidy(self, named)

  uses = @intern_all(flat.mentions)
  spec counted = self
  @entries[id].body = take flat.body
  proof same_counts(@entries, counted.entries)
  @replace_uses(id, uses)
  proof used_is_listed(self)
  prove @ids.get(name) == id
  prove every at, mention in old flat.mentions {
    @entries[@entries[id].uses[at].target].name == mention
  }

  proof edit_keeps_the_rest(self, counted, old self, name, id)
}

// Returns false if the name wasn't defined.
pub fn Definitions.remove(edit self, name: Str) -> Bool {
  proved require @is_sound()
  claim @is_sound()
  claim result == ((old self).body_of(name) is not none) and @body_of(name) is none
  claim if result { @is_after_edit(old self, name) } else { identical(self, old self) }

  id = @ids.get(name) else return false
  if @entries[id].body is none { return false }
  @invalidate(id)
  proof same_graph_is_tidy(self, old self)

  // The body goes last, or a definition that mentions itself would be vacated twice.
  @replace_uses(id, [])
  spec unused = self
  @entries[id].body = none
  proof same_counts(@entries, unused.entries)
  @vacate_if_unused(id, proof_only([]))
  proof edit_keeps_the_rest(self, old self, old self, name, id)
  true
}

pub fn Definitions.is_defined_as(self, id: Id, flat: Flattened) -> Bool {
  proved require @is_sound() and id < @entries.size and @is_listed(id)
  claim result == @has_definition(@entries[id].name, flat)

  entry = @entries[id]
  if not (entry.body is some(existing) and existing == flat.body) { return false }
  if entry.uses.size != flat.mentions.size { return false }
  for mention, use in entry.uses {
    if @entries[use.target].name != flat.mentions[mention] { return false }
  }

  true
}

fn Definitions.intern(edit self, name: Str, pending: ProofOnly<List<Use>>) -> Id {
  proved require @is_sound_with(pending)
  claim @is_sound_with(pending) and @ids.get(name) == result and @only_adds_names(old self)
  claim if (old self).ids.has(name) {
    identical(self, old self)
  } else {
    @entries[result].dependents.is_empty() and @entries[result].state is :stale
  }

  proof uses_are_counted(@entries)
  known = @ids.size
  id = @ids.get_or_insert(name, @vacant.last() else u32(@entries.size))
  if @ids.size == known { return id }
  if @vacant.pop() is none { @entries.push(Entry { name }) } else { @entries[id].name = name }
  proof same_counts(@entries, old @entries)
  id
}

// Returns a use for each mention, and counts it.
fn Definitions.intern_all(edit self, mentions: [Str]) -> List<Use> {
  proved require @is_sound()
  claim @is_sound_with(result) and @only_adds_names(old self) and @are_uses_of(result, mentions)

  var uses = List<Use>()
  uses.reserve_exact(mentions.size)
  for at, mention in mentions {
    invariant @is_sound_with(uses)
      and @only_adds_names(old self)
      and @are_uses_of(uses, mentions[..at])

    target = @intern(mention, proof_only(uses))
    spec uncounted = @entries
    @entries[target].mention_count += 1
    proof same_counts(@entries, uncounted)
    uses.push(Use { target })
  }

  uses
}

fn Definitions.replace_uses(edit self, id: Id, take uses: List<Use>) {
  proved require @is_sound_with(uses) and id < @entries.size
  proved require @entries[id].state is :stale and @entries[id].body is not none
  claim @is_sound() and @only_drops_names(old self, id) and identical(@entries[id].uses, old uses)

  dropped = replace(edit @entries[id].uses, uses)
  proof counts_follow_uses(@entries, old @entries, id)
  for at, use in dropped {
    invariant @is_sound_with(dropped[at..]) and @only_drops_names(old self, id)

    spec counted = @entries
    @entries[use.target].mention_count -= 1
    proof same_counts(@entries, counted)
    @vacate_if_unused(use.target, proof_only(dropped[at + 1..]))
  }
}

fn Definitions.vacate_if_unused(edit self, id: Id, pending: ProofOnly<List<Use>>) {
  proved require @is_sound_with(pending) and id < @entries.size and @is_listed(id)
  claim @is_sound_with(pending) and @only_drops_names(old self, -1)

  if @entries[id].body is not none or @entries[id].mention_count > 0 { return }
  proof uses_are_counted(@entries)
  @ids.swap_remove(@entries[id].name)
  @entries[id] = Entry { name: "" }
  @vacant.push(id)
  proof same_counts(@entries, old @entries)
}
