// How a name is spelled in the text form.
import ./types { Kind }

// Names, numbers, fingerprints and the words for kinds are all runs of these.
pub const word_bytes = ascii_set_where(byte => byte is 'a'..='z' | 'A'..='Z' | '0'..='9' | '_')

pub fn is_bare(name: Str) -> Bool {
  name.get(0) is some(first) and not first.is_digit() and name.skip(0, word_bytes) == name.size
}

pub fn of_field(name: Str) -> Text {
  claim is_printable(result)

  if is_bare(name) { name } else { quoted(name) }
}

// Where a type may stand, a bare `text` or `list` is the kind.
pub fn of_type(name: Str) -> Text {
  claim is_printable(result)

  if Kind.from_name(name) is none { of_field(name) } else { quoted(name) }
}

fn quoted(name: Str) -> Text {
  claim is_printable(result)

  var out: Text = "\""
  for char in name.chars {
    invariant is_printable(out)

    if char is '"' | '\\' {
      out.add("\\{char}")
    } else if Int(char) is 0..=31 | 127 {
      out.add("\\x{Int(char).hex(2)}")
    } else {
      out.push_char(char)
    }
  }

  out + "\""
}

// Whether some words are free of ASCII's control characters, which could break a line or steer a
// terminal.
pub spec fn is_printable(words: [u8]) -> Bool {
  every byte in words { byte >= 32 and byte != 127 }
}
