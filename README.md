# typeprint
This Stet package gives each message definition an eight-byte fingerprint, even when definitions
refer to one another in circles, as a fare does if it contains rules that contain further fares. Two
partners compare fingerprints to confirm that they agree on a message. If they don't, the package
finds the shortest field path that separates their types.

## Getting started
Create a program and add the package to it, where DIR is the full path of this folder:

```sh
stet new app tool empty
cd app
stet add DIR fares/typeprint
```

Put this in the program's src/main.stet. It defines two types in a `Schema`, prints a fingerprint,
and then finds where a partner's types differ.

```stet
import fares/typeprint { Schema }

fn main() {
  var ours = Schema.new()
  ours.define("Fare", :record([("amount", :unsigned(32)), ("rules", :list(:named("Rule")))]))
  ours.define("Rule", :record([("carrier", :chars(2)), ("fares", :list(:named("Fare")))]))
  Console.print("{ours.fingerprint("Fare")}")  // 4caa9182382a6e62

  var theirs = copy ours
  theirs.define("Rule", :record([("carrier", :chars(3)), ("fares", :list(:named("Fare")))]))
  if ours.difference("Fare", theirs, "Fare") is some(found) {
    Console.print("{found}")  // rules[].carrier: chars(2) versus chars(3)
  }
}
```

Then `stet run src/main.stet` prints the two lines that are in the comments. The other examples on
this page run in the same way. demo/main.stet is a longer one, which you can run from this folder
with `stet run demo/main.stet`.

## What's proved and what's tested
**That a fingerprint is the right one for its type is only tested,** against a slow model and
FORMAT.md's examples. That includes the promises that aliases and unrolling never change it, and
that every width and field name counts. Speed is only tested too, and so is how a text is written
and parsed.

These are proved, for calls that return:
- An edit discards the hashes of just the types that reach it, so any other type keeps the
  fingerprint that it was given.
- A reported path really separates the two types. It's also the shortest, provided that the hashes
  are right.
- A list of broken names has just those that the type reaches.
- A refused text changes nothing, and filling gaps never changes a definition or a hash that you
  have.

[Each rule in detail](#each-rule-in-detail), below, says just how far each proof goes.

## Types and calls
A type is `boolean`, `unsigned(bits)`, `signed(bits)`, `float(bits)`, `text`, `chars(width)`,
`list(item)`, `array(length, item)`, `optional(content)`, `record(fields)`, `choice(cases)` or
`named(name)`. For an enumeration, use a choice whose cases are empty records.

Kinds, widths and field names enter into a fingerprint. The names of types, aliases, unrolling and
the order of declarations don't. **Nor does the order of a record's fields, or of an enumeration's
or another choice's cases.** So partners who list `economy` and `first` in opposite orders are told
that they agree. If your fields or cases travel by position, put the position in the name, as in
`"02 amount"` or `"0 economy"`.

A type *reaches* itself, the names that it mentions, and all that those reach. A name is *broken* if
it's undefined, or is on a loop of nothing but aliases. You can define types in any order, since a
broken name only matters when you ask about a type that reaches it.

| Call on a `Schema` | What it does |
|-|-|
| `define(name, type)` | Adds or replaces a definition. It fails if a record or a choice repeats a name. |
| `remove(name)` | Removes one, and says whether it was there. |
| `fingerprint(name)` | Hashes what's out of date. It fails if the type reaches an undefined name, or an alias for itself. |
| `fingerprints()` | Returns a Map of them all. |
| `broken_names(name)` | Lists every broken name that the type reaches. It has a fingerprint exactly when there are none. |
| `all_broken_names()` | Lists those that any definition reaches. `fingerprints()` succeeds exactly when there are none. |
| `difference(name, other, other_name)` | Returns the shortest `path` and what's at its end on the `left` and `right`, or none. |
| `type_text(name)` | Writes a check of the type's fingerprint, and all that it reaches. It hashes and fails as `fingerprint` does. |
| `whole_text()` | Writes every definition, with no check. It never fails, and hashes nothing. |
| `read_text(text)` | Adds or replaces each of a text's definitions, and returns the names in its checks. A refused text changes nothing. |
| `fill_gaps(text)` | Adds just the text's definitions that the schema lacks, and returns the `checked` names and the `conflicts`. A refused text changes nothing. |
| `hashed_count()` | Says how many times a definition has been hashed. |

Send a fingerprint with `bytes()`, and read one with `Fingerprint.from_bytes`. Two different types
share one by chance about once in 2^64 pairs, but someone who writes both can make such a pair in
about 2^32 tries, which takes minutes. So it's a checksum and not a signature. FORMAT.md says how to
compute the same fingerprints in another language.

## Loading types on demand
A list's entries are `:undefined(name)` and `:alias_loop(name)`, as `fingerprint`'s failures are.
Each name is there once, and they're sorted by their bytes. Every name on an alias loop is listed,
but not an alias that merely leads to a broken name. Asking never fails, and neither makes nor
discards a hash. An undefined name's list is just that name, so a loader can start from nothing:

```stet
import fares/typeprint { Schema, Type, Unresolved }

fn load(edit schema: Schema, root: Str) {
  loop {
    problems = schema.broken_names(root)
    if problems.is_empty() { return }
    for problem in problems {
      :undefined(name) = problem else fail problem  // Fetching can't mend an alias loop.
      schema.define(name, fetch(name))
    }
  }
}

// This stands in for your registry or your files.
fn fetch(name: Str) -> Type {
  match name {
    "Fare" => :record([("amount", :named("Cents")), ("rules", :list(:named("Rule")))])
    "Rule" => :record([("carrier", :chars(2)), ("fares", :list(:named("Fare")))])
    "Cents" => :unsigned(32)
    else => fail Unresolved.undefined(name)
  }
}

fn main() {
  var schema = Schema.new()
  load(edit schema, "Fare")
  Console.print("{schema.fingerprint("Fare")}")  // 4caa9182382a6e62
}
```

Each list is one search of all that it covers, whether or not that has been hashed, and its time
grows nearly in step with that. **So this loader pays for one search at each level of its schema,**
and not one for each name. A record that mentions 40,000 types, each of which mentions another, is
loaded and fingerprinted in 0.04 s. A schema with about as many levels as types is still quadratic:
a chain of 20,000, each of which reveals only the next, takes 4 s.

## Exchanging definitions
When two fingerprints disagree, one partner sends its type as text, and the other finds the path.

```stet
import fares/typeprint { Schema }

fn main() {
  var airline = Schema.new(), agency = Schema.new()
  airline.define("Fare", :record([("amount", :unsigned(32)), ("rules", :list(:named("Rule")))]))
  airline.define("Rule", :record([("carrier", :chars(2)), ("fares", :list(:named("Fare")))]))
  agency.define("Price", :record([("amount", :unsigned(32)), ("rules", :named("Terms"))]))
  agency.define("Terms", :list(:record([("carrier", :chars(3)), ("fares", :list(:named("Price")))])))

  // The partners swap eight bytes, which disagree.
  Console.print("{airline.fingerprint("Fare")}")  // 4caa9182382a6e62
  Console.print("{agency.fingerprint("Price")}")  // 82eb578267adb432

  // So the agency sends this:
  //   check Price 82eb578267adb432
  //   Price = record(amount: unsigned(32), rules: Terms)
  //   Terms = list(record(carrier: chars(3), fares: list(Price)))
  text = agency.type_text("Price")

  // The airline reads it into a new schema, where it can't replace any of the airline's own types.
  var theirs = Schema.new()
  for name in theirs.read_text(text) {
    if airline.difference("Fare", theirs, name) is some(found) {
      Console.print("{found}")  // rules[].carrier: chars(2) versus chars(3)
    }
  }
}
```

TEXT.md gives the form, for people who edit these files and for partners who use other languages.
`read_text` fails with a `Refusal`, which has the `line` on which the first faulty definition or
check begins, and its `fault`. It prints as in `line 3: A is defined twice`.

A printed path, difference, broken name or failure spells each name as a text does. So a field named
`a.b` prints as `"a.b"`, and a line feed as `\x0a`. **Only ASCII's control characters are escaped.**
Unicode's others, such as U+009B, U+2028 and the marks that reverse a line's direction, print as
they are, within quotes, and some terminals and viewers act on them. **Names that you get as values
are raw,** such as a path's steps, the checked names and the conflicts, so escape those if you print
them yourself.

A definition that's the same as before isn't an edit, so after a file is read again, the schema
rehashes only what reaches a change. But a check has to be met by its text alone, so **each reading
hashes all that the text's checks reach,** apart from the schema. That work isn't kept, and isn't in
`hashed_count()`. The reader sets no limit on a text's size, and a text can take about 150 times its
size in memory: 841 KB of lines like `aaa=aab` takes over 125 MB. So limit what you take from
outsiders.

**Only what a check reaches is protected against a cut:** that keeps its structure, or the text is
refused. A text has no end mark, so one that's cut short may still be valid. `whole_text()` has no
check, and if its `Cents = unsigned(32)` is cut to `Cents = uns`, reading it makes Cents an alias for
the undefined `uns`. A cut at a line's end just loses the later definitions. So where a file or a
message might be cut:
- Send `type_text`, whose check comes first and reaches all the rest. For a whole schema, define one
  record with a field for each of your types, and send that record's text.
- In a text that you edit by hand, keep the checks at the top, since a cut takes later ones with it.
- See that the checked names that you get back are the ones that you expect. A text that's cut
  before its first check may be accepted, and then has none.
- A type that reaches a broken name can't be checked. Send the text's size or a checksum with it,
  and compare that before you read it.

## Taking just the definitions that you lack
`read_text` replaces whatever has the same name, so a partner's Rule would overwrite yours, and
change your Fare's fingerprint. `fill_gaps` never changes a definition or a fingerprint that you
have.

| To | Use |
|-|-|
| Load or reload a text that should have the last word, such as your own file | `read_text` |
| Add a partner's types to your own schema | `fill_gaps` |
| See a partner's types just as they define them, and find where yours differ | `read_text`, on a new schema |

```stet
import fares/typeprint { Schema }

fn main() {
  var airline = Schema.new()
  _ = airline.read_text("""
    Cents = unsigned(32)
    Fare = record(amount: Cents, rules: list(Rule))
    Rule = record(carrier: chars(2), fares: list(Fare))
    """)

  // Tax is added, and uses the airline's Cents. The partner's is passed over.
  filled = airline.fill_gaps("""
    Cents = unsigned(64)
    Tax = record(code: chars(2), amount: Cents)
    """)
  Console.print("kept our {filled.conflicts}")  // kept our ["Cents"]
  Console.print("{airline.fingerprint("Fare")}")  // 4caa9182382a6e62
  Console.print("{airline.fingerprint("Tax")}")  // 29366ff75142cdef
}
```

A name that's only mentioned, or was removed, is a gap. One that you define isn't, even if it's
broken. `checked` has the names in the text's checks, as `read_text` returns them. `conflicts` has
each name that was passed over although `read_text` would have counted it as an edit, sorted by
bytes. So another order of fields isn't a conflict, but an alias in place of its type is.

**A text can define a name that one of your own types mentions, outside any check, and so settle
that type's fingerprint.** If you have `Fare = record(tax: Tax)` and no Tax, a partner's
`Tax = boolean` is added, and the answer doesn't mention it. Your real Tax is then a conflict if it
comes by `fill_gaps`, and is passed over. So load all of your own types first, and see that
`all_broken_names()` is empty.

`fill_gaps` refuses all that `read_text` does, even for a fault in a definition that it would pass
over. **It also refuses a text with a check that wouldn't hold in your schema,** so a checked type
always has its stated fingerprint afterward. If the text above had a check of Tax with its 64-bit
Cents, the fault would be `:check_conflicts("Tax", ["Cents"])`, at the check's line, and its words
would end in `since it reaches a conflict: Cents`. The list has every conflict that the checked type
reaches among the text's own definitions, sorted by bytes, whether or not each one spoils the check.
To see how they differ, read the text into a new schema, and ask for the `difference`. If no check
is spoiled, the text is accepted, and its conflicts are only listed.

To judge that, a text with a conflict has its checks hashed a second time, with your definitions in
place of its own. That isn't kept or counted either. It stops at each type of yours that already has
its fingerprint, so if the checks lead only into those, the time depends on the text, and not on how
much they reach. **But if a check leads into a type that hasn't been fingerprinted, a small text
costs as much as hashing that type and what it reaches, each time it's sent.** An edit puts every
type that reaches it back in that state. So after your edits, and after a text has added types, call
`fingerprints()` before you fill gaps from an outsider. If that fails for a broken name, fingerprint
the types one by one. A type that reaches a broken name can't be protected until that's mended.

## Speed
A call's work grows nearly in step with the number of parts, and nothing recurses. These times are
from test/large.stet on one core, for a million types.

| Work | Time |
|-|-|
| Defining records of five fields | 1 s |
| Fingerprinting them, in a chain with no cycle | 1 s |
| Fingerprinting them, all on one tangled cycle | 7 s, and 1.6 GB |
| Editing a type that refers into that cycle, and fingerprinting it again | 14 µs |
| Asking for each in turn, on a cycle that reaches an undefined name | 0.4 s |
| Listing the broken names, on a tangled cycle or a chain of aliases | 0.4 s |
| Finding a difference that's half a million steps away | 0.2 s |
| Writing the tangled cycle as text | 1.5 s |
| Reading that text, with no check | 3 s |
| Reading it again, with a check of each type | 8 s |
| Filling an empty schema's gaps from the text with no check | 3 s |
| Filling gaps from it when each type is checked, and is a conflict | 20 s |
| Refusing a small text whose check leads through a conflict into that cycle | 9 s |
| The same, once the cycle has been fingerprinted | 2 µs |
| Reading, checking and writing a million lists, one inside another | 0.3 s |

An edit to a type on a cycle rehashes the whole cycle, since all of it reaches the edit. In the same
way, a type that reaches a broken name is searched again after each edit that it reaches. **So
define all that you can before you ask.** A loader that learns of one missing name from each failure
of `fingerprint` is quadratic, so use `broken_names`, as above.

A schema keeps room for the most names that it has ever held, and `fingerprints()` looks through all
of it. The lists of broken names and the texts don't.

## Each rule in detail
Each bold line is a rule, numbered as in NOTES.md. **Most rules are only partly proved,** and the
words after each say which part. Three gaps run through them:
- **That a fingerprint is the right one for its type is only tested.** The proofs cover some stages
  of hashing, and when a hash is kept or discarded.
- **What a text says is only tested:** which definitions and checks are found in it, whether it's
  refused (but for rule 10), and at which line. The proofs of rules 8, 11 and 12 start from
  what the reader found, so they wouldn't notice a check that it overlooked, or a good text that it
  refused.
- **The proofs are about calls that return.** Only rule 9's says that something ends or can't
  panic. Indexes and arithmetic are checked at run time where the compiler can't show that they're
  safe.

**1. The same structure gets the same fingerprint.** It's proved that a definition is stored with
just its own fields, sorted by name, however they were declared. That aliases, unrolling and the
order of definitions change nothing is only tested.

**2. Every width and field name counts.** The rule as a whole is only tested. These stages of it are
proved (format.stet), but not the code that joins them:
- A definition is stored with each of its kinds, widths and names intact.
- Each record, list or the like is hashed from its kind, its whole width, and the whole name and
  identity of each child. A cycle is hashed from its members and their links. FORMAT.md explains
  these words.
- If any of those differs, so do the bytes that are hashed.

Two parts of a cycle are merged only if their hashes and links match. That's checked on every call,
and a mismatch would panic.

**3. An edit spares the types that can't reach it, and nothing out of date is used.** These are
proved:
- An edit changes no other definition, and discards the hashes of just the types that reach it.
  Defining a type as it was changes nothing.
- A kept hash is never replaced, and `fingerprint` and `fingerprints` return the kept ones.
- So if a type has been fingerprinted and can't reach a `define` or a `remove`, it gets the same
  fingerprint afterward, with nothing hashed again (proved.stet).

For a type that's first asked about after the edit, that's only tested. It's also only tested that a
new hash is the one that a partner would get from scratch, and that a type gets one once its broken
names are mended.

**4. A path separates the types, and is the shortest.** It's proved that a reported path leads to
the `left` and `right` that come with it, that those differ, and that `difference` fails only if one
of the types reaches a broken name (paths.stet). If either schema has hashed nothing, it's also
proved that:
- No shorter path separates the two types, or meets a broken name.
- If no difference is reported, the types have the same structure and reach no broken name.
- A broken name never hides a difference that's fewer steps away.

Once both schemas have hashed something, `difference` skips types whose hashes agree, so those three
depend on the hashes being right, which is only tested. So are the choice among equally short paths,
and the name that a failure gives.

**5. Fingerprints never change.** It's proved that the tags and the byte order are those in
format.stet, and that `bytes()` gives the hash's first eight bytes in order. The rest, including a
cycle's standard order, is tested against FORMAT.md's examples, which a separate program worked out.

**6. A list has just the broken names that are reached, and is empty just when there's a
fingerprint.** It's proved that `broken_names` and `all_broken_names` give every undefined name and
every name on an alias loop that's reached, and no other, each once and in the order of their bytes
(broken.stet). That leaves only one possible list, whatever was asked or hashed before. Both calls
only read the schema and can't fail, which the compiler checks.

It's also proved that once `fingerprint` or `fingerprints` has succeeded, its list has no undefined
name (proved.stet). It's only tested that the list has no alias loop either, that a type with an
empty list gets a fingerprint, and that a failure is one of the list's entries.

**7. What's written depends only on the definitions, and reads back the same.** It's proved that the
writer picks just the names that the type reaches, or for a whole text just those that are defined,
each once and in the order of their bytes (writing.stet). The lines that it writes for them, and
reading them back, are only tested, on random schemas with odd names and broken ones. The writer and
the reader are each compared with a slow model (tests/text_model.tests), the reader also on texts
that are laid out another way, damaged or cut short.

**8. A refused text changes nothing, and an accepted one keeps its checks.** For both ways of
reading, it's proved that a refusal leaves the schema just as it was. It's also proved that a text
is accepted only if each check matched a fingerprint that the schema keeps, or one that was worked
out on the side, from definitions and kept hashes that are all in the schema afterward. That the
schema's own `fingerprint` then gives the same one is only tested.

Of `read_text`, it's proved that the text's definitions are all taken in, that no other changes, and
that it discards the hashes of just the types that reach a change.

**9. No text crashes the reader.** It's proved that parsing one definition or check always ends,
and never panics or overflows the stack, short of running out of memory (parsing.stet). The rest of
reading, such as storing and hashing, is only tested, on texts up to a million levels deep.

**10. A stray carriage return is refused.** It's proved that neither way of reading accepts a text
with a carriage return that's neither before a line feed nor its last byte. The refusal's line and
fault are only tested, and so is that a carriage return which ends a line is accepted.

**11. Filling gaps changes nothing that the schema had, and doesn't pay for what's been
fingerprinted.** These are proved:
- Whatever the text, no definition that the schema had changes, and no hash that it keeps is
  discarded or replaced. So a type that has been fingerprinted gets the same fingerprint afterward,
  and `hashed_count()` doesn't rise (proved.stet).
- An accepted text adds just the definitions that the schema lacked. The conflicts are just the
  names that the two define differently, each once and in the order of their bytes.
- After an accepted text, a second filling from it changes nothing, and if that's accepted too, it
  returns the same (proved.stet).

It's only tested that the second filling is accepted or refused as the first was, and that a type
which is first asked about afterward has the fingerprint that it would have had. The count leaves
out the judging of checks, which hashes the text's own definitions, and after a conflict may hash
copies of your types that have no fingerprint yet. The time is only tested, with large types of
seven shapes (test/large.stet).

**12. A spoiled check's refusal lists its conflicts.** It's proved that if `fill_gaps` refuses a
text that `read_text` accepts, the refusal has the name and line of one of the text's checks. It's
also proved that its list has just the conflicts that this type reaches in the text, each once and
in the order of their bytes. That there's at least one is checked on every call, and an empty list
would panic. That this is the first check to be spoiled, and the words for the list, are only
tested.

**13. Printed words have no ASCII control character.** It's proved that a printed path, difference,
broken name or failure has no character below 32, nor 127. That leaves out the refusal for a text
that's outside the form, whose words are the parser's own and have no name. It's only tested that
names are spelled as in a text, and that no two paths print the same (tests/wording.tests).

It's also proved that a definition with no repeated field name is accepted, that a refused one
changes nothing, that a fingerprint comes back from its bytes unchanged, and that `from_bytes`
accepts eight bytes and no other number.

The tests compare random schemas, edits and pairs of partners with a slow model that shares no code
with the package (tests/model.tests). Others change each bit of a width and each byte of a name, and
use very wide and very deep types. Speed is only tested: test/large.stet runs 100,000 types in
awkward shapes, and fails if a step takes over about 30 s.

## Working on the package
Run `stet test --fix` after an edit. A change has to pass `stet prove --thorough`, and then
`stet test --thorough --scripts`. A program that imports the package proves a few of its claims
again. slow/importer.sh checks that it can, and runs this page's examples, so run that after you
change a proof or an example.

| Files | What they do |
|-|-|
| typeprint.stet | It has the public calls and their claims. proved.stet has claims about several calls. |
| definitions.stet, body.stet, states.stet | They store definitions, and discard the hashes that an edit reaches. |
| refresh.stet, group.stet, cycle.stet, order.stet | They hash what's out of date, one group of definitions at a time. |
| difference.stet, broken.stet, writing.stet | They answer questions. listing.stet has the search and the sort that lists and texts share. |
| parsing.stet, reading.stet, filling.stet, merging.stet | They parse a text, judge its checks, and take in its definitions. |
| terms.stet, paths.stet, format.stet, proofs/ | They have the terms that claims use, and the lemmas. |
