# The text form
This is enough to write and read the same texts in another language. A text is UTF-8, and holds
*definitions* and *checks*. A check states a type's fingerprint, which FORMAT.md says how to compute.

```
check Fare 4caa9182382a6e62
Cents = unsigned(32)
Fare = record(amount: Cents, rules: list(Rule))
Rule = record(carrier: chars(2), fares: list(Fare))
```

## Grammar
```
definition  = type-name "=" type
check       = "check" type-name fingerprint
type        = "boolean" | "text"
            | ("unsigned" | "signed" | "float" | "chars") "(" number ")"
            | ("list" | "optional") "(" type ")"
            | "array" "(" number "," type ")"
            | ("record" | "choice") "(" [field {"," field} [","]] ")"
            | type-name
field       = name ":" type
name        = bare | quoted
type-name   = a name, but not a bare one that's a word for a kind
number      = one or more decimal digits, with a value up to 4294967295
fingerprint = sixteen hex digits
```

A name is any Unicode text, even an empty one. It may be *bare* if it's one or more ASCII letters,
digits and underscores, and begins with no digit. Any name may be in double quotes. There `\"` is a
double quote, `\\` is a backslash, and `\x` with two hex digits up to 7f is the character with that
code. There are no other escapes. A character below 32, or 127, has to be escaped, and any other
stands for itself.

The eleven words for kinds are `boolean`, `text`, `unsigned`, `signed`, `float`, `chars`, `list`,
`optional`, `array`, `record` and `choice`. A type with such a name is quoted, but a field needn't
be. `check` isn't one of them: a line that begins with it is a definition if `=` comes next.

```
check check 07ae561e38a7aa77
check = choice("": record(), "02 amount": signed(64), "a\"b\\c\x0a#": boolean, text: "text", "é": optional(check))
"text" = chars(3)
```

## Writing
There's only one way to write given definitions, so two writers' texts agree byte for byte.
- One type's text is its check, and then every definition that it reaches. A whole schema's text is
  every definition, with no check.
- Definitions are sorted by the UTF-8 bytes of their names, without quotes or escapes, and so are
  fields. Aliases and names stay as they were defined.
- Each check or definition is one line, and ends in a line feed. There's one space on each side of
  `=`, after `,` and `:`, and between a check's three words, and none elsewhere outside quotes.
- A name is quoted only if it has to be, and `\x` is used just for characters below 32 and for 127.
  Hex is lowercase, a number has no leading zero, and no comma follows the last field.

## Reading
A reader accepts all that the grammar allows, with hex in either case, and laid out like this:
- Definitions, checks and fields may be in any order.
- Each definition or check begins on a new line. It goes on to further lines only while a
  parenthesis is open, and never within quotes.
- Spaces and tabs may stand before, between and after words and marks. They're needed only between
  two bare words, such as a check's name and its fingerprint.
- Lines may be blank. A comment runs from a `#` outside quotes to the line's end.
- A line ends in LF or CRLF, and the last line feed may be missing. So a carriage return may stand
  only before a line feed, or as the text's last byte.

Each definition is added to the receiving schema, or replaces the one with its name. A text may
mention names that it doesn't define, and may have any number of checks. A check is *met* if the
text's own definitions give that type the stated fingerprint. So it isn't met if the type reaches an
alias loop, or a name that the text doesn't define, whatever the receiving schema holds.

A reader refuses the whole text, and changes nothing, for any of these:
- anything outside the form, including a byte order mark
- a carriage return that doesn't end a line, even in a comment, which is outside the form too
- a number over 2^32 - 1
- a record or a choice that repeats a field's name
- a second definition of a name, even an equal one
- a check that isn't met, which is judged only when the text has no other fault

It gives the line on which the first faulty definition or check begins, counting lines from 1.
For a carriage return in a comment, the line is as if it stood just before that comment. So it's the
comment's own line, unless the comment is within a definition or follows one on its last line.

Types may nest to any depth, so a reader of outsiders' texts shouldn't recurse. This package also
refuses one definition whose field names add up to 4 GiB or more, since it can't store that.

A text has no end mark, so one that's cut short may still be valid: `Cents = uns` makes Cents an
alias. **Only what a check reaches is protected against a cut,** and only if the check stands before
the cut. So put checks first, as one type's text does. A whole schema's text has no such protection.

This package can also read a text just to fill a schema's gaps, which README.md describes. The form
is the same.
