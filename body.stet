// A definition laid out flat, so that nothing has to recurse over it, however deeply it's nested.
part proofs/body

import ./types { DuplicateField, Field, Kind, Shape, Type }

// The whole type is part 0. A part's children are side by side after it, in the order of their
// names' bytes, which is where the order that fields were declared in is lost.
pub type Body { pub readonly parts: List<Part>, names: Text }
  claim not @parts.is_empty()
  claim every part in @parts { are_children_in_order(part.form, @parts, @names) }

// A part's name is that of the field that holds it, and is empty for an item or for the whole type.
pub type Part { pub readonly form: Form, name: Span }

pub type Form =
  | scalar(Shape)
  | compound(Shape, Span)  // The span says which parts are its children.
  | reference(u32)         // This is a position in `Flattened.mentions`.

pub data Span { start: u32, end: u32 }

// `mentions` has a name for each reference, so it may have the same one twice.
pub data Flattened { body: Body, mentions: List<Str> }

// A part that has its place in the body, and hasn't been looked at yet.
data Waiting { name: Str, inner: read Type }

pub fn flatten(whole: Type) -> Flattened fails DuplicateField {
  // Every kind, width and name is kept, and fields end up in one order, however they were declared.
  claim if succeeds { is_laid_out(whole, result.body, result.mentions, 0) }
  claim if has_distinct_names(whole) { succeeds }

  var body = Body { parts: [], names: "" }, mentions = List<Str>()
  var queue: List<Waiting> = [Waiting { name: "", inner: whole }]
  while body.parts.size < queue.size {
    invariant body.parts.size <= queue.size and queue.size > 0 and identical(queue[0].inner, whole)
    invariant every at in 0..body.parts.size {
      is_placed(body.parts[at].form, queue[at].inner, queue, mentions)
    }

    invariant every at in 0..body.parts.size {
      body.parts[at].name.start <= body.parts[at].name.end <= body.names.size
    }

    invariant every at in 0..body.parts.size { body.name_of(at) == queue[at].name }
    invariant if has_distinct_names(whole) {
      every waiting in queue { has_distinct_names(waiting.inner) }
    }

    spec (queued, mentioned, done) = (queue, mentions, body)
    next = queue[body.parts.size]
    form: Form = match next.inner {
      :boolean => :scalar(Shape { kind: :boolean })
      :unsigned(width) => :scalar(Shape { kind: :unsigned, width })
      :signed(width) => :scalar(Shape { kind: :signed, width })
      :float(width) => :scalar(Shape { kind: :float, width })
      :text => :scalar(Shape { kind: :text })
      :chars(width) => :scalar(Shape { kind: :chars, width })
      :list(item) => :compound(Shape { kind: :list }, queue_item(edit queue, item))
      :array(width, item) => :compound(Shape { kind: :array, width }, queue_item(edit queue, item))
      :optional(item) => :compound(Shape { kind: :optional }, queue_item(edit queue, item))
      :record(fields) => :compound(Shape { kind: :record }, queue_fields(edit queue, fields))
      :choice(fields) => :compound(Shape { kind: :choice }, queue_fields(edit queue, fields))
      :named(name) => {
        mentions.push(name)
        :reference(u32(mentions.size - 1))
      }
    }

    prove every at in 0..body.parts.size {
      is_placed(body.parts[at].form, queue[at].inner, queue, mentions)
    } by {
      stays_placed(body.parts[at].form, queued[at].inner, queued, queue, mentioned, mentions)
    }

    start = u32(body.names.size)
    body.names.add(next.name)
    body.parts.push(Part { form, name: Span { start, end: u32(body.names.size) } })
  }

  proof placed_is_laid_out(whole, body, mentions, queue, 0)
  Flattened { body, mentions }
}

fn queue_item(edit queue: List<Waiting>, item: Type) -> Span {
  from item
  claim identical(queue, old queue + [Waiting { name: "", inner: item }])
  claim result.start == old queue.size and result.end == queue.size

  queue.push(Waiting { name: "", inner: item })
  Span { start: u32(queue.size - 1), end: u32(queue.size) }
}

fn queue_fields(edit queue: List<Waiting>, fields: [Field]) -> Span {
  from fields
  claim queue.size == old queue.size + fields.size and identical(queue[..old queue.size], old queue)
  claim if succeeds {
    result.start == old queue.size and are_queued(fields, queue, result)
  }

  claim if are_distinct(fields) { succeeds }

  start = queue.size
  for (name, inner) in fields { queue.push(Waiting { name, inner }) }

  spec declared = queue[start..]
  queue[start..].sort_with((a, b) => a.name < b.name)
  proof same_fields(fields, declared, queue[start..])
  for at in start + 1..queue.size {
    if queue[at].name == queue[at - 1].name { fail DuplicateField { name: queue[at].name } }
  }

  Span { start: u32(start), end: u32(queue.size) }
}

pub fn Body.name(self, part: Int) -> Str {
  claim result == @name_of(part)

  span = @parts[part].name
  @names[span.start..span.end]
}

pub spec fn Body.name_of(self, part: Int) -> [u8] { name_in(@parts, @names, part) }

spec fn name_in(parts: [Part], names: Str, part: Int) -> [u8] {
  span = parts.get(part)?.name else return []
  if span.start <= span.end <= names.size { names.bytes[span.start..span.end] } else { [] }
}

// Only fields have names, and no two of one record's are the same.
spec fn are_children_in_order(form: Form, parts: [Part], names: Str) -> Bool {
  :compound(shape, Span { start, end }) = form else return true
  start <= end <= parts.size
    and (every child in start + 1..end {
      name_in(parts, names, child - 1) < name_in(parts, names, child)
    })
    and (shape.kind is :record | :choice
      or every child in start..end { name_in(parts, names, child) == "" })
}

// Whether this part of a body, with those below it, says just what the type does.
pub spec fn is_laid_out(whole: Type, body: Body, mentions: [Str], part: Int) -> Bool {
  form = body.parts.get(part)?.form else return false
  if not is_form_of(form, whole, mentions) { return false }
  :compound(_, Span { start, end }) = form else return true
  match whole {
    :list(item) | :array(_, item) | :optional(item) => {
      end == start + 1 and body.name_of(start) == "" and is_laid_out(item, body, mentions, start)
    }
    :record(fields) | :choice(fields) => {
      end == start + fields.size
        and (every child in start + 1..end { body.name_of(child - 1) < body.name_of(child) })
        and (every child in start..end {
          any field in fields { body.name_of(child) == field.0 }
        })
        and every field in fields {
          any child in start..end {
            body.name_of(child) == field.0 and is_laid_out(field.1, body, mentions, child)
          }
        }
    }
    else => false
  }
}

spec fn is_form_of(form: Form, whole: Type, mentions: [Str]) -> Bool {
  match whole {
    :boolean => form == :scalar(Shape { kind: :boolean })
    :unsigned(width) => form == :scalar(Shape { kind: :unsigned, width })
    :signed(width) => form == :scalar(Shape { kind: :signed, width })
    :float(width) => form == :scalar(Shape { kind: :float, width })
    :text => form == :scalar(Shape { kind: :text })
    :chars(width) => form == :scalar(Shape { kind: :chars, width })
    :list(_) => form is :compound(shape, _) and shape == Shape { kind: :list }
    :array(width, _) => form is :compound(shape, _) and shape == Shape { kind: :array, width }
    :optional(_) => form is :compound(shape, _) and shape == Shape { kind: :optional }
    :record(_) => form is :compound(shape, _) and shape == Shape { kind: :record }
    :choice(_) => form is :compound(shape, _) and shape == Shape { kind: :choice }
    :named(name) => form is :reference(at) and at < mentions.size and mentions[at] == name
  }
}

// Whether no record or choice in a type has two fields with one name.
pub spec fn has_distinct_names(whole: Type) -> Bool {
  match whole {
    :list(item) | :array(_, item) | :optional(item) => has_distinct_names(item)
    :record(fields) | :choice(fields) => {
      are_distinct(fields) and every field in fields { has_distinct_names(field.1) }
    }
    else => true
  }
}

spec fn are_distinct(fields: [Field]) -> Bool {
  every second in 0..fields.size {
    every first in 0..second { fields[first].0 != fields[second].0 }
  }
}
