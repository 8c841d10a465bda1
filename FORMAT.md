# How a fingerprint is computed
This is enough to get the same fingerprints in another language. Numbers are four bytes, big-endian,
characters in quotes are single bytes, and bytes are compared as unsigned numbers from the left.

## The graph
Each record, list, number and so on is a *part*. A name stands for the part that it's defined as. A
record's or a choice's children are its fields, sorted by the UTF-8 bytes of their names. A list, an
array or an optional has one child, whose name is empty.

A part's *shape* is its kind's tag and then its width, which is 0 if its kind has none.

| Scalar | Tag | Width | Compound | Tag | Width |
|-|-|-|-|-|-|
| boolean | `b` | | list | `L` | |
| unsigned | `u` | bits | array | `A` | items |
| signed | `s` | bits | optional | `O` | |
| float | `f` | bits | record | `R` | |
| text | `t` | | choice | `C` | |
| chars | `c` | characters | | | |

First, parts are merged if every path leads from both to the same shape and the same children's
names. After that, a *cycle* is a largest set of parts that all reach one another by one or more
links. A link from one of its members to another, or to itself, is an *inside link*.

## The hashes
A compound part's *outline* is the SHA-256 of its shape and then, for each child, the size of its
name in bytes, the name, and either `'*'` for an inside link or else the child's identity.

| The *identity* of | Is |
|-|-|
| a scalar | its shape |
| a compound part on no cycle | `'#'` and its outline |
| a member of a cycle | `'@'`, the cycle's digest, and its position in the standard order, from 0 |

To put two members in the *standard order*, walk from both along inside links, breadth first and in
the order of the children, until two outlines differ. The one that led to the lesser comes first.

A cycle's *digest* is the SHA-256 of `'%'` and then, for each member in the standard order, its
outline, how many inside links it has, and the position that each of those leads to.

A type's *fingerprint* is the first eight bytes of the SHA-256 of its identity.

## Examples
| Type | Fingerprint |
|-|-|
| `boolean` | 4a7022839972eeb8 |
| `unsigned(32)` | fc82b8eed253c995 |
| `signed(64)` | 1ec261c4c63aeb9a |
| `float(32)` | 1e227be5234f1505 |
| `text` | 406a202b87a1b639 |
| `chars(0x01020304)` | b1f6db13d4e7c8f7 |
| `list(chars(3))` | ce763b5cf63ff81c |
| `array(0xffffffff, text)` | 49b3e2ebafab5110 |
| `optional(boolean)` | f2975d611f4c6084 |
| `record()` | bde967b82ac017ba |
| `choice()` | cc498b61b6017c96 |
| `list(optional(text))` | 74cbabb45ec91903 |
| `choice(é: text, z: boolean, Z: record(), "": text, baggage_allowance_kg: unsigned(8))` | e850f85f18db021c |
| A record of one `text`, whose name is 300 times `x` | ac98af3d9a4916c9 |
| `Fare = record(amount: unsigned(32), rules: list(Rule))` | 4caa9182382a6e62 |
| `Rule = record(carrier: chars(2), fares: list(Fare))` | b938d28685a75da8 |
| `list(optional(Fare))` | c40bb982d93dc1d4 |
| `It = record(fare: Fare, next: optional(It))` | d68f76cf7b173f7f |
| `It = record(a: record(a: It, b: list(It)), b: record(a: list(It), b: It))` | 3dfb235e686b3534 |
| `It = record(0: It, 1: It, … 299: It)` | d9e35f244dc7c770 |
| `It = list(list(… optional(It)))`, with 299 lists | 8fc40daf50860727 |
| `T38634`, where each `Tn = array(n, Tn+1)`, and T69999 leads back to T0 | f82d98acc7f74ae1 |
