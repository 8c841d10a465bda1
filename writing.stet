// Writes definitions as text.
//
// It reads only their names and bodies, and not their ids' order or what has been hashed, so the
// text can't depend on earlier calls.
import ./definitions { Definitions, Id }
import ./fingerprint { Fingerprint }
import ./listing
import ./spelling

// Writes a check, and then all that the type reaches, which has to be defined.
pub fn of_type(all: Definitions, id: Id, stated: Fingerprint) -> Text {
  proved require all.is_sound() and all.is_listed(id)

  check = "check {spelling.of_type(all.entries[id].name)} {stated}\n"
  check + lines(all, reached_in_order(all, id))
}

pub fn of_schema(all: Definitions) -> Text {
  proved require all.is_sound()

  lines(all, defined_in_order(all))
}

fn reached_in_order(all: Definitions, start: Id) -> List<Id> {
  proved require all.is_sound() and all.is_listed(start)
  claim every name, id in all.ids { result.has(id) == all.reaches(all.entries[start].name, name) }
  claim listing.are_sorted_by_name(all, result)

  listing.sorted_by_name(all, listing.reached(all, [start]))
}

fn defined_in_order(all: Definitions) -> List<Id> {
  proved require all.is_sound()
  claim every name, id in all.ids { result.has(id) == (all.body_of(name) is not none) }
  claim listing.are_sorted_by_name(all, result)

  listing.sorted_by_name(all, listing.defined(all))
}

fn lines(all: Definitions, ids: [Id]) -> Text {
  var out = ""
  for id in ids { add_line(edit out, all, id) }
  out
}

// What's left to write of a line. These wait on a stack, so any depth will do.
type Piece = part(u32) | field_name(u32) | comma | close

fn add_line(edit out: Text, all: Definitions, id: Id) {
  entry = all.entries[id]
  body = entry.body else panic("only a name that's defined is written")
  out.add("{spelling.of_type(entry.name)} = ")

  var waiting: List<Piece> = [:part(0)]
  while waiting.pop() is some(piece) {
    match piece {
      :comma => out.add(", ")
      :close => out.add(")")
      :field_name(part) => out.add("{spelling.of_field(body.name(part))}: ")
      :part(part) => match body.parts[part].form {
        :scalar(shape) => out.add("{shape}")
        :reference(mention) =>
          out.add(spelling.of_type(all.entries[entry.uses[mention].target].name))
        :compound(shape, children) => {
          out.add("{shape.kind.name}(")
          if shape.kind.has_width { out.add("{shape.width}, ") }
          waiting.push(:close)

          // A body has its fields in the order of their names already.
          for child in reverse children.start..children.end {
            waiting.push(:part(child))
            if shape.kind is :record | :choice { waiting.push(:field_name(child)) }
            if child > children.start { waiting.push(:comma) }
          }
        }
      }
    }
  }

  out.add("\n")
}
