# Notes

## Open questions
- **Does "declaration order" include the order of a record's fields?** It's taken to, so fields and
  cases are matched by name, and reordering them keeps the fingerprint. That suits formats that send
  names. Partners whose fields travel by position have to put the position in the name, as in
  `"02 amount"`, or they could agree on a fingerprint and still misread each other.
- **What counts toward a path's length?** Every step does: a field, a case, a list's or an array's
  item, and an optional's content. An alias doesn't. So `b.c` is reported before `a[][]`, which
  would win if only fields counted.
- **Will callers load types on demand, one missing name at a time?** It's taken that they won't.
  Each such edit is reached by all that was waiting for it, so asking after each is quadratic. The
  alternative is a call that lists every missing name, or a search that resumes where it stopped.
- **Should a path's text quote odd field names?** It doesn't, so a field `a.b` reads the same as a
  field `b` inside `a`. The Difference's `path` tells them apart.

## Rules that must always hold
1. Two types with the same structure get the same fingerprint, whatever order they were declared
   in, whatever aliases they go through, and however far either is unrolled.
2. If a field's name or a width differs anywhere that a type can reach, its fingerprint differs,
   short of a collision in 64 bits.
3. Editing one type never changes the fingerprint of a type that can't reach it.
4. After any edits, a fingerprint is the one that a partner starting from scratch would get, and
   only the types that reach an edit were hashed again.
5. A reported path really separates the two types, and no shorter one does. There's no path only if
   they have the same structure, and neither reaches a broken name.
6. A fingerprint is the same on every machine and in every release.

## Other rules
- Field names and type names are compared byte for byte, with no folding of case or Unicode. Any
  text is a name, even an empty one, so read a Difference's `path` and not its text if names may
  contain `.`, `[]` or `?`.
- `define` panics if one definition's field names add up to 4 GiB or more.
- Any width from 0 to 2^32 - 1 is accepted. A record may contain itself with no list or optional on
  the way, though no finite message fits it.
- An undefined name or an alias loop is only an error for the types that reach it, and only when
  they're asked about. `difference` reports one only if it meets it before a difference, and if both
  sides are broken at that place, it may report either.
- If a type reaches several broken names, any one of them may be reported, and which one can depend
  on what was asked earlier.
- A field that only one side has is a difference at that field, and not at its record.
- Of equally short paths, the one whose field names come first by their bytes is reported.
- Defining a type again as it was isn't an edit, and rehashes nothing.
- `fingerprints()` lists the types in no particular order.
