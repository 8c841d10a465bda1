# Notes

## Open questions
There are none.

## Rules that must always hold
Comments and README.md cite these by number.

1. Two types with the same structure get the same fingerprint, whatever order they were declared
   in, whatever aliases they go through, and however far either is unrolled. The order of fields and
   cases is part of declaration order.
2. If a field's name or a width differs anywhere that a type can reach, its fingerprint differs,
   short of a collision in 64 bits.
3. After any edits, a fingerprint is the one that a partner starting from scratch would get. A type
   that can't reach an edit keeps its fingerprint, and isn't hashed again.
4. A reported path really separates the two types, and no shorter one does. There's no path only if
   they have the same structure, and neither reaches a broken name.
5. A fingerprint is the same on every machine and in every release.
6. A type's list of broken names has every one that the type reaches, and no other, whatever the
   order of definitions, the earlier edits and what was asked before. The type has a fingerprint
   exactly when the list is empty, and otherwise the failure is one of its entries. The same goes
   for the whole schema's list and `fingerprints`.
7. A written text depends only on the definitions that it covers, and never on their order, on
   earlier edits or on what was asked before. It reads into an empty schema as the same definitions,
   whatever their names, so they have the same fingerprints and broken names, and the same text.
8. A refused text changes nothing. After an accepted one, each checked type has the fingerprint that
   its check states. This holds for both ways of reading.
9. No text crashes the reader, however deep it nests. Apart from hashing, the time to read or write
   grows nearly in step with the text's size.
10. No text is accepted with a carriage return that's neither before a line feed nor its last byte.
11. Filling gaps changes no definition that the schema had, so a second filling from the same text
    changes nothing, and gives the same answer. A type that had a fingerprint keeps it, and isn't
    hashed again. If a text's checks lead only into such types of ours, the time depends on the
    text, and not on how much they reach.
12. A refusal for a spoiled check lists just the conflicts that the checked type reaches in the
    text, and there's always at least one. A type reaches itself.
13. Whatever the names are, a printed path, difference or failure has no character below 32, nor
    127. Two different paths never print the same.

## Other rules
- Field names and type names are compared byte for byte, with no folding of case or Unicode. Any
  text is a name, even an empty one.
- Any width from 0 to 2^32 - 1 is accepted. A record may contain itself with no list or optional on
  the way, though no finite message fits it.
- `define` panics if one definition's field names add up to 4 GiB or more. A text with such a
  definition is refused.
- `fingerprints()` lists the types in no particular order.
- Every step counts toward a path's length: a field, a case, a list's or an array's item, and an
  optional's content. An alias doesn't. So `b.c` is reported before `a[][]`. Of equally short paths,
  the one whose field names come first by their bytes is reported.
- A field that only one side has is a difference at that field, and not at its record.
- `difference` fails for a broken name only if it meets that before a difference. A call that could
  fail for several broken names, on either side, may give any one of them, and which one may depend
  on earlier calls.
- A number in a text may have leading zeros, and `\x` may be read for any character up to 7f. A raw
  control character within quotes, such as a tab, is refused, and has to be written as `\x09`.
- A type may be checked more than once. Each check is judged, and each gives its name to the result.
- Of a name's two definitions in one text, the second is the faulty one. If one definition has
  several faults, the refusal may give any of them.
- If `read_text` would refuse a text, filling gaps gives the same refusal. Only another text is
  refused for a conflict, and then at the first check that wouldn't hold.
