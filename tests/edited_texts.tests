// Texts that people have laid out their own way, or have damaged, are compared with the model.
import random { Rng }
import typeprint { Filled, Schema }
import ./model
import ./samples { Style }
import ./text_model
import ./text_samples { any_text }

// Makes only the changes that a reader has to accept.
fn laid_out(edit rng: Rng, text: Str) -> Text {
  tokens = text_model.token_texts(text)
  var out = "", depth = 0
  for at, token in tokens {
    if token == "\n" or (depth > 0 and rng.chance(0.2)) {
      out.add(samples.pick(edit rng, ["\n", "\r\n", "\n\n", "# \" ) é\n", " \t\r\n#\r\n"]))
    }

    depth += if token == "(" { 1 } else if token == ")" { -1 } else { 0 }
    next = tokens.get(at + 1) else ""
    if next is "=" | ":" and not token.starts_with("\"") and rng.chance(0.3) {
      out.add("\"{token}\"")
    } else if token != "\n" {
      out.add(token)
    }

    out.add(samples.pick(edit rng, [" ", "\t", if token is "(" | "," | "=" { "" } else { "  " }]))
  }

  out
}

fn damaged(edit rng: Rng, text: Str) -> Text {
  var chars = text.char_list().map(char => "{char}")
  pieces: List<Text> = [
    "",
    "",
    "\n",
    "\r",
    " ",
    "\t",
    "(",
    ")",
    ",",
    ":",
    "=",
    "#",
    "\"",
    "\\",
    "\\x",
    "0",
    "9",
    "A",
    "é",
    "text",
    "check ",
    "a: text, ",
    "\n{text.cut('\n').0}\n",
  ]
  for _ in 0..1 + rng.below(2) {
    at = rng.below(chars.size + 1)
    if at < chars.size and rng.chance(0.5) { _ = chars.remove(at) }
    chars.insert(at, samples.pick(edit rng, pieces))
  }

  chars.join("")
}

// Reads a text into a schema that has the same names, and returns whether it was accepted.
fn is_read_as_in_model(edit rng: Rng, style: Style, text: Str) -> Bool {
  var schema = Schema.new()
  var definitions = text_samples.edit_at_random(edit rng, edit schema, style)
  known = Map.of_pairs(style.names.filter_map(name => {
    (name, schema.fingerprint(name) catch _ { return none })
  }))

  count = schema.hashed_count()

  var changed = Set<Text>(), is_accepted = true
  {
    reading = text_model.reading_of(text)
    expect schema.read_text(text) == reading.checks.map(check => check.name)
    var after = copy schema
    for check in reading.checks { expect after.fingerprint(check.name).value == check.stated }
    for name, whole in reading.definitions {
      if not (definitions.get(name) is some(before) and text_model.is_same(before, whole)) {
        changed.add(name)
      }

      definitions[name] = whole
    }
  } catch text_model.RefusedAt { line, .. } {
    _ = schema.read_text(text) catch refusal {
      expect refusal.line == line
      is_accepted = false
    }

    expect not is_accepted
  }

  expect schema.whole_text() == text_model.whole_text(definitions)
  for name, before in known {
    if not model.names_reached(definitions, name).has_any(changed) {
      expect schema.fingerprint(name) == before
    }
  }

  expect schema.hashed_count() == count
  is_accepted
}

// An empty schema has nothing but gaps, so both ways of reading agree there, even on a refusal.
fn expect_filled_as_read(text: Str) {
  var filled = Schema.new(), plain = Schema.new()
  {
    checked = plain.read_text(text)
    expect filled.fill_gaps(text) == Filled { checked, conflicts: [] }
  } catch refusal {
    expect filled.fill_gaps(text) fails refusal
  }

  expect filled.whole_text() == plain.whole_text()
}

test "layout doesn't change what a text says" (seed: u64) {
  var rng = random.new(seed), plain = Schema.new(), edited = Schema.new()
  style = text_samples.any_style(edit rng)
  text = any_text(edit rng, style)
  other = laid_out(edit rng, text)
  expect edited.read_text(other) == plain.read_text(text)
  expect edited.whole_text() == plain.whole_text()
  expect is_read_as_in_model(edit rng, style, other)
}

test "a damaged text is accepted or refused just as in the model" (seed: u64) {
  var rng = random.new(seed)
  style = text_samples.any_style(edit rng)
  var text = any_text(edit rng, style)
  if rng.chance(0.5) { text = laid_out(edit rng, text) }
  for _ in 0..5 {
    _ = is_read_as_in_model(edit rng, style, damaged(edit rng, text))
  }
}

test "so is a text that's cut short anywhere" {
  var rng = random.new(0)
  text = text_samples.odd_text.first_bytes(each(0..text_samples.odd_text.size))
  _ = is_read_as_in_model(edit rng, text_samples.any_style(edit rng), text)
}

test "a carriage return is refused wherever it doesn't end a line" (seed: u64) {
  var rng = random.new(seed)
  style = text_samples.any_style(edit rng)
  chars = laid_out(edit rng, any_text(edit rng, style)).char_list().map(char => "{char}")
  for _ in 0..5 {
    at = rng.below(chars.size + 1)
    (before, after) = (chars[..at].join(""), chars[at..].join(""))
    is_accepted = is_read_as_in_model(edit rng, style, "{before}\r{after}")
    ends_line = after.is_empty() or after.starts_with("\n")
    expect is_accepted == (ends_line and not before.ends_with("\r"))
  }
}

test "an empty schema's gaps are filled just as a text is read, damaged or not" (seed: u64) {
  var rng = random.new(seed)
  text = any_text(edit rng, text_samples.any_style(edit rng))
  expect_filled_as_read(laid_out(edit rng, text))
  for _ in 0..5 { expect_filled_as_read(damaged(edit rng, text)) }
}
