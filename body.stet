// A definition laid out flat, so that nothing has to recurse over it, however deeply it's nested.
import ./types { DuplicateField, Field, Kind, Shape, Type }

// The whole type is part 0. A part's children are side by side after it, in the order of their
// names' bytes, which is where the order that fields were declared in is lost.
pub type Body { pub readonly parts: List<Part>, names: Text }

// A part's name is that of the field that holds it, and is empty for an item or for the whole type.
pub type Part { pub readonly form: Form, name: Span }

pub type Form =
  | scalar(Shape)
  | compound(Shape, Span)  // The span says which parts are its children.
  | reference(u32)         // This is a position in `Flattened.mentions`.

pub data Span { start: u32, end: u32 }

// `mentions` has a name for each reference, so it may have the same one twice.
pub data Flattened { body: Body, mentions: List<Str> }

// A part that has its place in the body, and hasn't been looked at yet.
data Waiting { name: Str, inner: read Type }

pub fn flatten(whole: Type) -> Flattened fails DuplicateField {
  var body = Body { parts: [], names: "" }, mentions = List<Str>()
  var queue: List<Waiting> = [Waiting { name: "", inner: whole }]
  while body.parts.size < queue.size {
    next = queue[body.parts.size]
    form: Form = match next.inner {
      :boolean => :scalar(Shape { kind: :boolean })
      :unsigned(width) => :scalar(Shape { kind: :unsigned, width })
      :signed(width) => :scalar(Shape { kind: :signed, width })
      :float(width) => :scalar(Shape { kind: :float, width })
      :text => :scalar(Shape { kind: :text })
      :chars(width) => :scalar(Shape { kind: :chars, width })
      :list(item) => :compound(Shape { kind: :list }, queue_item(edit queue, item))
      :array(width, item) => :compound(Shape { kind: :array, width }, queue_item(edit queue, item))
      :optional(item) => :compound(Shape { kind: :optional }, queue_item(edit queue, item))
      :record(fields) => :compound(Shape { kind: :record }, queue_fields(edit queue, fields))
      :choice(fields) => :compound(Shape { kind: :choice }, queue_fields(edit queue, fields))
      :named(name) => {
        mentions.push(name)
        :reference(u32(mentions.size - 1))
      }
    }

    start = u32(body.names.size)
    body.names.add(next.name)
    body.parts.push(Part { form, name: Span { start, end: u32(body.names.size) } })
  }

  Flattened { body, mentions }
}

fn queue_item(edit queue: List<Waiting>, item: Type) -> Span {
  from item

  queue.push(Waiting { name: "", inner: item })
  Span { start: u32(queue.size - 1), end: u32(queue.size) }
}

fn queue_fields(edit queue: List<Waiting>, fields: [Field]) -> Span {
  from fields

  start = queue.size
  for (name, inner) in fields { queue.push(Waiting { name, inner }) }
  queue[start..].sort_with((a, b) => a.name < b.name)
  for at in start + 1..queue.size {
    if queue[at].name == queue[at - 1].name { fail DuplicateField { name: queue[at].name } }
  }

  Span { start: u32(start), end: u32(queue.size) }
}

pub fn Body.name(self, part: Int) -> Str {
  claim result == @name_of(part)

  span = @parts[part].name
  @names[span.start..span.end]
}

pub spec fn Body.name_of(self, part: Int) -> [u8] {
  span = @parts.get(part)?.name else return []
  if span.start <= span.end <= @names.size { @names.bytes[span.start..span.end] } else { [] }
}
