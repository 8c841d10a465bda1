// A slow and plain version of the text form, written from TEXT.md, and for filling gaps from
// README.md. It shares no code with the real one.
import typeprint { Field, Step, Type }
import ./model { Definitions }

pub const kind_words: List<Text> = [
  "boolean", "text", "unsigned", "signed", "float", "chars", "list", "optional", "array", "record",
  "choice",
]

const digits = "0123456789"
const letters = "abcdefghijklmnopqrstuvwxyzABCDEFGHIJKLMNOPQRSTUVWXYZ_"

fn is_bare(name: Str) -> Bool {
  name.size > 0
    and letters.has(name[0])
    and name.bytes.all(byte => letters.has(byte) or digits.has(byte))
}

fn in_quotes(name: Str) -> Text {
  var inside = name.replace("\\", "\\\\").replace("\"", "\\\"")
  for code in 0..128 {
    if code < 32 or code == 127 {
      inside = inside.replace("{Char(u8(code))}", "\\x{code.hex(2)}")
    }
  }

  "\"{inside}\""
}

pub fn field_name(name: Str) -> Text {
  if is_bare(name) { name } else { in_quotes(name) }
}

pub fn type_name(name: Str) -> Text {
  if is_bare(name) and not kind_words.has(name) { name } else { in_quotes(name) }
}

fn written_fields(fields: [Field]) -> Text {
  fields
    .sorted_by(field => field.0[..])
    .map(((name, inner)) => "{field_name(name)}: {written(inner)}")
    .join(", ")
}

fn written(whole: Type) -> Text {
  match whole {
    :boolean => "boolean"
    :text => "text"
    :unsigned(width) => "unsigned({width})"
    :signed(width) => "signed({width})"
    :float(width) => "float({width})"
    :chars(width) => "chars({width})"
    :list(item) => "list({written(item)})"
    :optional(item) => "optional({written(item)})"
    :array(length, item) => "array({length}, {written(item)})"
    :record(fields) => "record({written_fields(fields)})"
    :choice(cases) => "choice({written_fields(cases)})"
    :named(name) => type_name(name)
  }
}

pub fn whole_text(definitions: Definitions) -> Text {
  definitions.keys()
    .sorted()
    .map(name => "{type_name(name)} = {written(definitions[name])}\n")
    .join("")
}

// The type mustn't reach a broken name.
pub fn type_text(definitions: Definitions, name: Str) -> Text {
  check = "check {type_name(name)} {fingerprint_of(definitions, name).hex(16)}\n"
  check + whole_text(reached_by(definitions, name))
}

fn reached_by(definitions: Definitions, name: Str) -> Definitions {
  names = model.names_reached(definitions, name)
  definitions.filter((other, _) => names.has(other))
}

fn fingerprint_of(definitions: Definitions, name: Str) -> u64 {
  model.fingerprints(reached_by(definitions, name))[name]
}

// Whether two definitions differ at most in the order of their fields.
pub fn is_same(first: Type, second: Type) -> Bool { written(first) == written(second) }

// A token is a quoted name, a run of letters and digits, or any one other character.
data Token { text: Text, line: Int }

fn tokens_of(text: Str) -> List<Token> {
  var tokens = List<Token>(), depth = 0
  for index, line in text.split('\n').list() {
    var rest = line.trim_suffix("\r").trim_start_chars(ascii_set(" \t"))
    while rest.chars.first() is some(first) and first != '#' {
      var size = first.utf8_size()
      if first == '"' {
        while size < rest.size and rest[size] != '"' {
          size += if rest[size] == '\\' { 2 } else { 1 }
        }

        size = min(size + 1, rest.size)
      } else if is_bare("_{first}") {
        while size < rest.size and (letters + digits).has(rest[size]) { size += 1 }
      }

      tokens.push(Token { text: rest[..size], line: index + 1 })
      depth += if first == '(' { 1 } else if first == ')' { -1 } else { 0 }
      rest = rest[size..].trim_start_chars(ascii_set(" \t"))
    }

    // A carriage return in a comment is as if it stood just before it.
    if rest.has('\r') { tokens.push(Token { text: "\r", line: index + 1 }) }
    if depth == 0 { tokens.push(Token { text: "\n", line: index + 1 }) }
  }

  tokens
}

pub fn token_texts(text: Str) -> List<Text> { tokens_of(text).map(token => token.text) }

// Each of these methods returns none at a fault.
type Tokens { all: List<Token>, at: Int = 0 }

fn Tokens.next(edit self) -> Text? {
  @at += 1
  @all.get(@at - 1)?.text
}

fn Tokens.eat(edit self, text: Str) -> Bool {
  if not (@all.get(@at) is some(token) and token.text == text) { return false }
  @at += 1
  true
}

fn unquoted(token: Str) -> Text? {
  if is_bare(token) { return token }
  var rest = (try token.strip_prefix("\"")).char_list(), name = ""
  while rest != ['"'] {
    (char, size) = match rest {
      ['\\', '\\', ..] | ['\\', '"', ..] => (rest[1], 2)
      ['\\', 'x', high, low, ..] => (Char(u8(16 * try high.to_digit(8) + try low.to_digit(16))), 4)
      [plain, ..] if plain != '\\' and Int(plain) >= 32 and Int(plain) != 127 => (plain, 1)
      else => return none
    }

    name.push_char(char)
    rest = rest[size..]
  }

  name
}

fn Tokens.type_name(edit self) -> Text? {
  token = try @next()
  if kind_words.has(token) { none } else { unquoted(token) }
}

fn Tokens.number(edit self) -> u32? { u32.of(try (try @next()).parse_digits(10)) }

fn Tokens.fields(edit self) -> List<Field>? {
  var fields = List<Field>()
  while @all.get(@at)?.text != ")" {
    name = try unquoted(try @next())
    if fields.any(field => field.0 == name) or not @eat(":") { return none }
    fields.push((name, try @whole()))
    if not @eat(",") { break }
  }

  fields
}

fn Tokens.whole(edit self) -> Type? {
  word = try @next()
  if not kind_words.has(word) { return :named(try unquoted(word)) }
  if word == "boolean" { return :boolean }
  if word == "text" { return :text }
  if not @eat("(") { return none }
  whole: Type = match word {
    "unsigned" => :unsigned(try @number())
    "signed" => :signed(try @number())
    "float" => :float(try @number())
    "chars" => :chars(try @number())
    "list" => :list(try @whole())
    "optional" => :optional(try @whole())
    "record" => :record(try @fields())
    "choice" => :choice(try @fields())
    else => {
      length = try @number()
      if not @eat(",") { return none }
      :array(length, try @whole())
    }
  }

  if @eat(")") { whole } else { none }
}

// Reads a printed path back into its steps.
pub fn path_of(text: Str) -> List<Step>? {
  var tokens = Tokens { all: tokens_of(text) }, path = List<Step>()
  while not tokens.eat("\n") {
    if tokens.eat("?") {
      path.push(:content)
    } else if tokens.eat("[") and tokens.eat("]") {
      path.push(:item)
    } else if path.is_empty() or tokens.eat(".") {
      path.push(:field(try unquoted(try tokens.next())))
    } else {
      return none
    }
  }

  path
}

pub data Reading { definitions: Definitions = Map(), checks: List<Check> = [] }
pub data Check { name: Text, stated: u64, line: Int }

// `conflicts` is empty unless they spoil a check.
pub data RefusedAt { line: Int, conflicts: List<Text> = [] }

fn Reading.add_statement(edit self, edit tokens: Tokens, line: Int) -> Bool? {
  if tokens.all.get(tokens.at + 1)?.text != "=" and tokens.eat("check") {
    name = try tokens.type_name()
    hex = try tokens.next()
    if hex.size != 16 { return none }
    @checks.push(Check { name, stated: try hex.bytes.parse_digits_u64(16), line })
  } else {
    name = try tokens.type_name()
    if @definitions.has(name) or not tokens.eat("=") { return none }
    @definitions[name] = try tokens.whole()
  }

  tokens.eat("\n")
}

pub fn reading_of(text: Str) -> Reading {
  var tokens = Tokens { all: tokens_of(text) }, reading = Reading {}
  while tokens.all.get(tokens.at)?.line is some(line) {
    if tokens.eat("\n") { continue }
    if reading.add_statement(edit tokens, line) != true { fail RefusedAt { line } }
  }

  for check in reading.checks {
    if not is_met(reading.definitions, check) { fail RefusedAt { line: check.line } }
  }

  reading
}

fn is_met(definitions: Definitions, check: Check) -> Bool {
  model.broken_names(definitions, [check.name]).is_empty()
    and fingerprint_of(definitions, check.name) == check.stated
}

// `definitions` are the schema's, once its gaps are filled.
pub data Filling { definitions: Definitions, checked: List<Text>, conflicts: List<Text> }

pub fn filling_of(ours: Definitions, text: Str) -> Filling {
  reading = reading_of(text)
  var definitions = copy ours, conflicts = List<Text>()
  for name, whole in reading.definitions {
    if not ours.has(name) {
      definitions[name] = whole
    } else if not is_same(ours[name], whole) {
      conflicts.push(name)
    }
  }

  // Rule 8 holds for this way of reading too.
  for check in reading.checks {
    if is_met(definitions, check) { continue }
    reached = model.names_reached(reading.definitions, check.name)
    fail RefusedAt {
      line: check.line,
      conflicts: conflicts.filter(name => reached.has(name)).sorted(),
    }
  }

  checked = reading.checks.map(check => check.name)
  Filling { definitions, checked, conflicts: conflicts.sorted() }
}
