// `flatten` places one part at a time, and leaves its children in the queue. Once every part in the
// queue has been placed, the whole type is laid out.
part of body

spec fn is_field(waiting: Waiting, field: Field) -> Bool {
  waiting.name == field.0 and identical(waiting.inner, field.1)
}

// Whether this span of the queue holds just these fields, in the order of their names.
spec fn are_queued(fields: [Field], queue: [Waiting], span: Span) -> Bool {
  span.end == span.start + fields.size
    and span.end <= queue.size
    and (every at in span.start + 1..span.end { queue[at - 1].name < queue[at].name })
    and (every at in span.start..span.end {
      any field in fields { is_field(queue[at], field) }
    })
    and every field in fields {
      any at in span.start..span.end { is_field(queue[at], field) }
    }
}

spec fn is_placed(form: Form, whole: Type, queue: [Waiting], mentions: [Str]) -> Bool {
  if not is_form_of(form, whole, mentions) { return false }
  :compound(_, span) = form else return true
  match whole {
    :list(item) | :array(_, item) | :optional(item) => {
      span.end == span.start + 1
        and span.end <= queue.size
        and queue[span.start].name == ""
        and identical(queue[span.start].inner, item)
    }
    :record(fields) | :choice(fields) => are_queued(fields, queue, span)
    else => false
  }
}

proof fn same_fields(fields: [Field], declared: [Waiting], sorted: [Waiting]) {
  require declared.size == fields.size, is_permutation(sorted, declared)
  require every at in 0..fields.size { is_field(declared[at], fields[at]) }
  claim every waiting in sorted {
    any field in fields { is_field(waiting, field) }
  }

  claim every field in fields {
    any waiting in sorted { is_field(waiting, field) }
  }

  claim if are_distinct(fields) {
    every at in 1..sorted.size { sorted[at - 1].name != sorted[at].name }
  }
}

proof fn stays_placed(
  form: Form,
  whole: Type,
  queue: [Waiting],
  longer: [Waiting],
  mentions: [Str],
  more: [Str],
) {
  require is_placed(form, whole, queue, mentions)
  require queue.size <= longer.size and identical(longer[..queue.size], queue)
  require mentions.size <= more.size and identical(more[..mentions.size], mentions)
  claim is_placed(form, whole, longer, more)
}

proof fn placed_is_laid_out(whole: Type, body: Body, mentions: [Str], queue: [Waiting], part: Int) {
  require 0 <= part < queue.size
    and queue.size == body.parts.size
    and identical(queue[part].inner, whole)
  require every at in 0..queue.size {
    is_placed(body.parts[at].form, queue[at].inner, queue, mentions)
  }

  require every at in 0..queue.size { body.name_of(at) == queue[at].name }
  claim is_laid_out(whole, body, mentions, part)

  :compound(_, span) = body.parts[part].form else return
  match whole {
    :list(item) | :array(_, item) | :optional(item) =>
      placed_is_laid_out(item, body, mentions, queue, span.start)
    :record(fields) | :choice(fields) => {
      prove every field in fields {
        every child in span.start..span.end {
          if is_field(queue[child], field) { is_laid_out(field.1, body, mentions, child) }
        }
      } by {
        placed_is_laid_out(field.1, body, mentions, queue, child)
      }
    }
    else => {}
  }
}
