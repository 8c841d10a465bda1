// Writes definitions as text.
//
// It reads only their names and bodies, and not their ids' order or what has been hashed, so the
// text can't depend on earlier calls.
import ./broken
import ./definitions { Definitions, Id }
import ./fingerprint { Fingerprint }
import ./spelling

// Writes a check, and then all that the type reaches, which has to be defined.
pub fn of_type(all: Definitions, id: Id, stated: Fingerprint) -> Text {
  check = "check {spelling.of_type(all.entries[id].name)} {stated}\n"
  check + lines(all, broken.search(all.entries, [id]))
}

// This goes through the names and not the entries, since any number of those may be vacant.
pub fn of_schema(all: Definitions) -> Text {
  lines(all, all.ids.values().filter(id => all.entries[id].body is not none))
}

fn lines(all: Definitions, take ids: List<Id>) -> Text {
  ids.sort_with((a, b) => all.entries[a].name < all.entries[b].name)

  var out = ""
  for id in ids { add_line(edit out, all, id) }
  out
}

// What's left to write of a line. These wait on a stack, so any depth will do.
type Piece = part(u32) | field_name(u32) | comma | close

fn add_line(edit out: Text, all: Definitions, id: Id) {
  entry = all.entries[id]
  body = entry.body else panic("only a name that's defined is written")
  out.add("{spelling.of_type(entry.name)} = ")

  var waiting: List<Piece> = [:part(0)]
  while waiting.pop() is some(piece) {
    match piece {
      :comma => out.add(", ")
      :close => out.add(")")
      :field_name(part) => out.add("{spelling.of_field(body.name(part))}: ")
      :part(part) => match body.parts[part].form {
        :scalar(shape) => out.add("{shape}")
        :reference(mention) =>
          out.add(spelling.of_type(all.entries[entry.uses[mention].target].name))
        :compound(shape, children) => {
          out.add("{shape.kind.name}(")
          if shape.kind.has_width { out.add("{shape.width}, ") }
          waiting.push(:close)

          // A body has its fields in the order of their names already.
          for child in reverse children.start..children.end {
            waiting.push(:part(child))
            if shape.kind is :record | :choice { waiting.push(:field_name(child)) }
            if child > children.start { waiting.push(:comma) }
          }
        }
      }
    }
  }

  out.add("\n")
}
