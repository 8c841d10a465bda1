# Notes

## Open questions
- Should printed names also escape Unicode's other controls, such as U+009B, U+2028 and the marks
  that reverse a line's direction? Some terminals and viewers act on them. For now a name prints just
  as the text form writes it, so those are in quotes but stand for themselves.

## Rules that must always hold
1. Two types with the same structure get the same fingerprint, whatever order they were declared
   in, whatever aliases they go through, and however far either is unrolled. The order of fields and
   cases is part of declaration order.
2. If a field's name or a width differs anywhere that a type can reach, its fingerprint differs,
   short of a collision in 64 bits.
3. Editing one type never changes the fingerprint of a type that can't reach it.
4. After any edits, a fingerprint is the one that a partner starting from scratch would get, and
   only the types that reach an edit were hashed again.
5. A reported path really separates the two types, and no shorter one does. There's no path only if
   they have the same structure, and neither reaches a broken name.
6. A fingerprint is the same on every machine and in every release.
7. A type's list of broken names has every one that the type reaches, and no other. It depends only
   on the definitions as they now stand, and never on their order, on earlier edits or on what was
   asked before.
8. A type has a fingerprint exactly when its list is empty, and otherwise the failure is one of the
   list's entries. The same goes for `fingerprints` and the whole schema's list.
9. Whatever is written as text reads into an empty schema as the same definitions, whatever their
   names. They have the same fingerprints and broken names, and write out again byte for byte.
10. What's written depends only on the definitions that it covers, and never on their order, on
    earlier edits or on what was asked before.
11. A refused text changes nothing. After an accepted one, each checked type has the fingerprint
    that its check states. This holds for both ways of reading.
12. No text crashes the reader, however deep it nests. Apart from hashing, the time to read or write
    grows nearly in step with the text's size.
13. Filling gaps changes no definition that the schema had. A type that had a fingerprint keeps it,
    and isn't hashed again.
14. Filling gaps from the same text twice in a row gives the same answer, and the second time
    changes nothing.
15. Whatever the names are, a printed path, difference or failure has no character below 32, nor 127.
    Two different paths never print the same.
16. No text is accepted with a carriage return that's neither before a line feed nor its last byte.
17. When each type of ours that a text's checks lead into has its fingerprint, the time to fill gaps
    depends on the text, and not on how much those types reach.
18. A refusal for a spoiled check lists just the conflicts that the checked type reaches in the text,
    and there's always at least one.

## Other rules
- Field names and type names are compared byte for byte, with no folding of case or Unicode. Any
  text is a name, even an empty one.
- Every step counts toward a path's length: a field, a case, a list's or an array's item, and an
  optional's content. An alias doesn't. So `b.c` is reported before `a[][]`.
- `define` panics if one definition's field names add up to 4 GiB or more. A text with such a
  definition is refused.
- Any width from 0 to 2^32 - 1 is accepted. A record may contain itself with no list or optional on
  the way, though no finite message fits it.
- An undefined name or an alias loop is only an error for the types that reach it, and only when
  they're asked about. `difference` reports one only if it meets it before a difference, and if both
  sides are broken at that place, it may report either.
- A call that could fail for several broken names may give any one of them, and which one may depend
  on earlier calls.
- A name is broken if it's undefined or is on an alias loop. An alias that merely leads to a broken
  name isn't broken itself. An undefined name's list is just that name.
- The whole schema's list has what any current definition reaches. It doesn't have a name that was
  only asked about, or one that no definition mentions any more.
- A list has each name once, and is sorted by the names' bytes, whichever way each is broken.
- Asking for a list never fails, hashes nothing and discards no hash. Its time grows nearly in step
  with what it covers, however deep or tangled that is.
- A field that only one side has is a difference at that field, and not at its record.
- Of equally short paths, the one whose field names come first by their bytes is reported.
- Defining a type again as it was isn't an edit, and rehashes nothing.
- `fingerprints()` lists the types in no particular order.
- A number in a text may have leading zeros, and `\x` may be read for any character up to 7f.
- A raw control character within quotes, such as a tab, is refused, and has to be written as `\x09`.
- A type may be checked more than once. Each check is judged, and each gives its name to the result.
- Of a name's two definitions in one text, the second is the faulty one. If one definition has
  several faults, the refusal may give any of them.
- Filling gaps refuses all that `read_text` does, with the same refusal, even for a fault in a
  definition that would be passed over. Only a text with no such fault is refused for a conflict,
  and then at the first check that wouldn't hold.
- A checked type reaches itself, so it's in its refusal's list if it's a conflict.
