# Reviews

## 2027-01-09, at 69361d7
**No bug found.**

### What was tried
All of it went through a program that imports the package, and that isn't committed.
- 120,000 random histories of two schemas, compared with a separate Python model of FORMAT.md and
  TEXT.md. They mixed edits, removals, unrolled and nearly equal cycles, cycles on cycles, broken
  names, odd names, tied paths, and texts that were damaged, cut short or filled in twice. Every
  fingerprint, list, path, text, conflict, refused line and count of rehashings agreed.
- The edges of numbers, hex digits, escapes and line ends, and editing a copy of a schema.
- Nine awkward shapes at 250,000 and a million levels or types, among them rings that nearly
  repeat, towers of cycles and deep records. Each was read, hashed, compared, written, filled in and
  refused. None crashed or grew quadratically, and the slowest reading took 3.3 s.
- tests/published.tests as JavaScript and as Wasm, and slow/importer.sh. All pass.

### For the owner to decide
Each of these is documented or is allowed by the form, but could hurt a user. Here ⏎ is a line
feed, and the airline is the one in TICKET.md.

1. **`fill_gaps` refuses the case that its ticket begins with, if the text has a check.** A partner
   has the airline's types, but with `carrier: chars(3)` in Rule, and adds
   `Tax = record(amount: Cents, rule: Rule)`. Filling the airline's gaps from their
   `type_text("Tax")` is refused at line 1, with `:check_conflicts("Tax")`. Nothing is added, and
   the refusal doesn't name Rule. Without its first line the text is accepted, with the conflict
   Rule. Every `type_text` has a check, so this is the usual result of a real disagreement. The
   ticket would accept the text, and rule 11 forbids that. It's the open question in NOTES.md. If the
   refusal stays, should it name the conflicts?
2. **A 35-byte text can cost as much as hashing your schema, each time it's sent.** Fingerprint the
   ring of 70,000 from the ticket's case 7, and fill its gaps from
   `T0 = text⏎check T0 406a202b87a1b639`. Each refusal took 36 ms, so that case's 20,000 calls would
   take 12 minutes. Limiting a text's size doesn't help. The work is hashing copies of types that
   already have fingerprints, uncounted. Does rule 13's "isn't hashed again" allow that?
3. **A whole schema's text that's cut short can be accepted,** since it has no check and no end
   mark. The airline's first 11 bytes are `Cents = uns`. Reading them into the airline succeeds,
   makes Cents an alias for the undefined `uns`, and leaves Fare with no fingerprint. A cut at a
   line's end just loses the later definitions. One type's text is protected by its check.
4. **A file whose lines end in a bare carriage return is accepted as empty, if it begins with a
   comment.** The whole file is that comment, so its definitions and even a wrong check are passed
   over. The only sign is that no checked name is returned.
5. **A difference prints a partner's names raw.** If they have a field `"x\x0aFare: agreed\x1b[2J"`
   and you don't, the difference's text has that line feed and that terminal escape. README.md's
   exchange prints it, so an outsider could forge a line of your output. A refusal escapes names.
6. **A text can take about 150 times its size in memory,** where README.md says about 100. 841 KB
   of lines like `aaa=aab`, with no name twice, took 125 MB. Allow for that when you set a limit.
