# Reviews

## 2027-01-09, at 69361d7
**No bug found.**

### What was tried
All of it went through a program that imports the package, and that isn't committed.
- 120,000 random histories of two schemas, compared with a separate Python model of FORMAT.md and
  TEXT.md. They mixed edits, removals, unrolled and nearly equal cycles, cycles on cycles, broken
  names, odd names, tied paths, and texts that were damaged, cut short or filled in twice. Every
  fingerprint, list, path, text, conflict, refused line and count of rehashings agreed.
- The edges of numbers, hex digits, escapes and line ends, and editing a copy of a schema.
- Nine awkward shapes at 250,000 and a million levels or types, among them rings that nearly
  repeat, towers of cycles and deep records. Each was read, hashed, compared, written, filled in and
  refused. None crashed or grew quadratically, and the slowest reading took 3.3 s.
- tests/published.tests as JavaScript and as Wasm, and slow/importer.sh. All pass.

### For the owner to decide
Each of these is documented or is allowed by the form, but could hurt a user. Here ⏎ is a line
feed, and the airline is the one in TICKET.md.

1. **`fill_gaps` refuses the case that its ticket begins with, if the text has a check.** A partner
   has the airline's types, but with `carrier: chars(3)` in Rule, and adds
   `Tax = record(amount: Cents, rule: Rule)`. Filling the airline's gaps from their
   `type_text("Tax")` is refused at line 1, with `:check_conflicts("Tax")`. Nothing is added, and
   the refusal doesn't name Rule. Without its first line the text is accepted, with the conflict
   Rule. Every `type_text` has a check, so this is the usual result of a real disagreement. The
   ticket would accept the text, and rule 11 forbids that. It's the open question in NOTES.md. If the
   refusal stays, should it name the conflicts?
2. **A 35-byte text can cost as much as hashing your schema, each time it's sent.** Fingerprint the
   ring of 70,000 from the ticket's case 7, and fill its gaps from
   `T0 = text⏎check T0 406a202b87a1b639`. Each refusal took 36 ms, so that case's 20,000 calls would
   take 12 minutes. Limiting a text's size doesn't help. The work is hashing copies of types that
   already have fingerprints, uncounted. Does rule 13's "isn't hashed again" allow that?
3. **A whole schema's text that's cut short can be accepted,** since it has no check and no end
   mark. The airline's first 11 bytes are `Cents = uns`. Reading them into the airline succeeds,
   makes Cents an alias for the undefined `uns`, and leaves Fare with no fingerprint. A cut at a
   line's end just loses the later definitions. One type's text is protected by its check.
4. **A file whose lines end in a bare carriage return is accepted as empty, if it begins with a
   comment.** The whole file is that comment, so its definitions and even a wrong check are passed
   over. The only sign is that no checked name is returned.
5. **A difference prints a partner's names raw.** If they have a field `"x\x0aFare: agreed\x1b[2J"`
   and you don't, the difference's text has that line feed and that terminal escape. README.md's
   exchange prints it, so an outsider could forge a line of your output. A refusal escapes names.
6. **A text can take about 150 times its size in memory,** where README.md says about 100. 841 KB
   of lines like `aaa=aab`, with no name twice, took 125 MB. Allow for that when you set a limit.

## 2027-01-09, at 2609bda
**No bug found.** This looked where the review above didn't, and its six points still stand.

### What was tried
All of it went through programs that import the package, and that aren't committed.
- 3,000 large schemas, with three million answers compared with a new Python model. They had nearly
  uniform cycles of up to 300 types, partly unrolled in several layers and then edited. Names
  included NULs, byte order marks, and characters that UTF-16 sorts another way. Native, JavaScript
  and Wasm builds all agreed with the model.
- Thirteen texts with 200,000 levels, fields or lines, some of them faulty, on all three targets.
  `define` with a type that's three million records deep.
- Real SHA-256 collisions. Cycles whose outlines share their first seven bytes are ordered
  correctly. `difference` still separates two types that share a whole fingerprint.
- Field names of 600 MB, 2.2 GB and 2^32 - 1 bytes, whose fingerprints match Python's. One more byte
  is refused.
- Small calls beside 2,000 types and beside a million. None took over twice as long. Fibonacci and
  Thue-Morse rings, 200,000 diamonds, 200,000 checks and names with long shared prefixes each took a
  second or less.
- A million rounds of filling, refusing, hashing and removing, in which memory didn't grow. 20,000
  jobs that edit copies of one schema gave the same answers on four cores as on one.
- A text given twice over, a text as a name inside another, and names that resemble checks or kinds.
  The demo runs, and `stet release` passes.

Node 22's own WASI module crashed with a segmentation fault on some large inputs. The same Wasm file
gave the right answers under a small host written in JavaScript, so that isn't counted as a bug here.

### For the owner to decide
Each of these is documented or is what the ticket asks for, but could hurt a user. Here ⏎ is a line
feed.

1. **A partner's text can settle what your own type means, and `fill_gaps` doesn't say so.** A schema
   has `Fare = record(tax: Tax)`, and hasn't loaded Tax yet. Fill its gaps from
   `check Note 406a202b87a1b639⏎Note = text⏎Tax = boolean`. The answer is the checked name Note and
   no conflict, though no check covers Tax, and Fare now has a fingerprint with a boolean tax.
   Filling from the real `Tax = unsigned(32)` afterward lists a conflict, and keeps the boolean.
   Should the answer list the names that were added?
2. **Partners who number their cases differently are told that they agree.**
   `choice(economy: record(), first: record())` and `choice(first: record(), economy: record())`
   have one fingerprint and no difference, and a written text sorts the cases, so it loses the
   evidence. If cases travel by position, economy arrives as first. README.md warns of this for
   fields, but suggests a choice for an enumeration without mentioning it there.
3. **Two types with one fingerprint took three minutes to make, on four cores.**
   `A = record(lnmmdcbddchfball: text)` and `A = record(ollfnelilbgnbmcj: text)` both have
   4a867ed8ab467628, so either meets the other's check. README.md's "about 2^32 tries" is right, but
   may sound harder than that. It matters only if a partner might cheat, and writes both types.
4. **Two different paths can print the same.** Compare `record("a.b": text, a: record(b: text))`
   with a copy in which either `text` is `boolean`. Both print `a.b: text versus boolean`, so
   someone could mend the wrong field. Quoting names as a text does would settle this, and point 5
   of the review above.
