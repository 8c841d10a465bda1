# typeprint
Eight-byte fingerprints for message definitions, even ones that refer to one another in circles.
Partners compare fingerprints to confirm that they agree. If they don't, the package finds the
shortest field path that separates their types.

Add it to a program with `stet add DIR fares/typeprint`, where DIR is this folder.

```stet
import fares/typeprint { Schema }

fn main() {
  var ours = Schema.new()
  ours.define("Fare", :record([("amount", :unsigned(32)), ("rules", :list(:named("Rule")))]))
  ours.define("Rule", :record([("carrier", :chars(2)), ("fares", :list(:named("Fare")))]))
  Console.print("{ours.fingerprint("Fare")}")  // 4caa9182382a6e62

  var theirs = copy ours
  theirs.define("Rule", :record([("carrier", :chars(3)), ("fares", :list(:named("Fare")))]))
  if ours.difference("Fare", theirs, "Fare") is some(found) {
    Console.print("{found}")  // rules[].carrier: chars(2) versus chars(3)
  }
}
```
demo/main.stet is a longer example, which `stet build demo/main.stet -o tmp/demo && tmp/demo` runs.

A type is `boolean`, `unsigned(bits)`, `signed(bits)`, `float(bits)`, `text`, `chars(width)`,
`list(item)`, `array(length, item)`, `optional(content)`, `record(fields)`, `choice(cases)` or
`named(name)`. For an enumeration, use a choice whose cases are empty records.

Kinds, widths and field names enter into a fingerprint. The names of types, aliases, unrolling and
the order of declarations don't. **Nor does the order of fields,** so if yours travel by position,
put the position in the name, as in `"02 amount"`.

| Call on a `Schema` | What it does |
|-|-|
| `define(name, type)` | Adds or replaces a definition. It fails if a record or a choice repeats a name. |
| `remove(name)` | Removes one, and says whether it was there. |
| `fingerprint(name)` | Hashes what's out of date. It fails if the type reaches an undefined name, or an alias for itself. |
| `fingerprints()` | Returns a Map of them all. |
| `difference(name, other, other_name)` | Returns the shortest `path` and what's at its end on the `left` and `right`, or none. |
| `hashed_count()` | Says how many times a definition has been hashed. |

Send a fingerprint with `bytes()`, and read one with `Fingerprint.from_bytes`. Two different types
share one by chance about once in 2^64 pairs, but someone who writes both can make such a pair in
about 2^32 tries, so it's a checksum and not a signature. FORMAT.md says how to compute the same
fingerprints in another language.

## Speed
The work grows nearly in step with the number of parts, and nothing recurses. These times are from
test/large.stet on one core, for a million types.

| Work | Time |
|-|-|
| Defining records of five fields | 1 s |
| Fingerprinting them, in a chain with no cycle | 1 s |
| Fingerprinting them, all on one tangled cycle | 5 s, and 1.5 GB |
| Editing a type that refers into that cycle, and fingerprinting it again | 10 µs |
| Finding a difference that's half a million steps away | 0.1 s |

An edit to a type on a cycle rehashes the whole cycle, since all of it reaches the edit.

## What's proved and what's tested
It's proved that a refused definition changes nothing, that a fingerprint comes back from its bytes
unchanged, and that `from_bytes` accepts eight bytes and no other number.

The rest is only tested. Random schemas and edits are compared with a slow model that shares no code
with the package (tests/model.tests), to check that:
- order, aliases and unrolling never change a fingerprint, and a difference in structure does
- fingerprints are those that FORMAT.md describes, after any edits
- an edit neither changes nor rehashes a type that can't reach it
- a path is the shortest one, and there's none only between types with the same structure.

Indexes and arithmetic are checked at run time where the compiler can't show that they're safe.
