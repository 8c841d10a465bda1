// The words in which a caller describes messages, and is told what's wrong with a description.
import ./spelling

// A message definition. Its parts are written inline, or refer to other definitions by name.
pub type Type =
  | boolean
  | unsigned(u32)  // A number's width is in bits.
  | signed(u32)
  | float(u32)
  | text
  | chars(u32)  // This is text of a fixed width, such as an airport's code.
  | list(Type)
  | array(u32, Type)
  | optional(Type)
  | record(List<Field>)  // A value has all of the fields.
  | choice(List<Field>)  // A value has just one of them.
  | named(Text)          // As a whole definition, this is an alias.

pub type Field = (Text, Type)

// The tags are hashed, so changing one would change fingerprints. The names are the text form's
// words for kinds.
pub table Kind | tag: u8 | has_width: Bool {
  boolean      | 'b'     | false
  unsigned     | 'u'     | true
  signed       | 's'     | true
  float        | 'f'     | true
  text         | 't'     | false
  chars        | 'c'     | true
  list         | 'L'     | false
  array        | 'A'     | true
  optional     | 'O'     | false
  record       | 'R'     | false
  choice       | 'C'     | false
}

// What a part of a type is, leaving aside its fields or items. An array's width is its length.
pub data Shape { kind: Kind, width: u32 = 0 }

pub Shape is Shown {
  fn text(self) -> Text {
    if @kind.has_width { "{@kind.name}({@width})" } else { @kind.name }
  }
}

// A record or a choice has two fields with one name, so a path couldn't tell them apart.
pub data DuplicateField { name: Text }

pub DuplicateField is Shown {
  fn text(self) -> Text {
    claim spelling.is_printable(result)

    "two fields are named {spelling.of_field(@name)}"
  }
}

// Why a name doesn't stand for a type.
pub type Unresolved =
  | undefined(Text)
  // This name is an alias that leads back to itself through nothing but aliases.
  | alias_loop(Text)

pub Unresolved is Shown {
  fn text(self) -> Text {
    claim spelling.is_printable(result)

    match self {
      :undefined(name) => "the type {spelling.of_type(name)} isn't defined"
      :alias_loop(name) => "the type {spelling.of_type(name)} is only an alias for itself"
    }
  }
}
