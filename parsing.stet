// Takes a text apart into definitions and checks, one at a time.
//
// Text comes from outsiders, so nothing here recurses or goes back over what it has passed.
import scan { Scanner }
import ./fingerprint { Fingerprint }
import ./refusal { Fault }
import ./spelling
import ./types { Field, Kind, Type }

pub type Statement = definition(Text, Type) | check(Text, Fingerprint)

pub type Parser {
  input: Scanner,
  depth: Int = 0,      // This many parentheses are open.
  name_room: u32 = 0,  // This definition's field names may take this many more bytes.
}
  claim -@input.offset() <= @depth <= @input.offset()
  // No method goes back, which is why the loops end.
  claim every method { @input.remaining() <= (old @input).remaining() }
  // No method gets past a stray carriage return, so a text that has one is never read to its end.
  // `escape` may, but it then returns none, and its caller fails.
  claim every method except [escape] {
    if succeeds and has_stray_return((old @input).rest) { has_stray_return(@input.rest) }
  }

// A name, or a word of the form if it isn't quoted.
data Word { text: Text, is_quoted: Bool }

// A type whose closing parenthesis is still to come. The last field of a record or a choice has its
// name, and is waiting for its type.
type Open = list | optional | array(u32) | fields(Kind, List<Field>, Text)

const blanks = ascii_set(" \t")
const digits = ascii_set("0123456789")

// An editor may show what follows a bare carriage return as a new line, so a comment stops at one,
// and it's refused as it would be anywhere else.
const comment_ends = ascii_set("\r\n")

// Within quotes, these are the bytes that don't stand for themselves.
const escaped = ascii_set_where(byte => byte is 0..=31 | 127 | '"' | '\\')

pub fn Parser.new(text: Str) -> Parser { Parser { input: scan.new(text) } }

// Skips blank lines and comments, and returns the offset of the next statement, if there is one.
pub fn Parser.next_start(edit self) -> Size? {
  claim never panics
  claim terminates

  @skip_gap(crosses_lines: true)
  if @input.is_at_end() { none } else { @input.offset() }
}

// A body's spans are 32 bits, which is all the room that it has for its fields' names.
pub fn Parser.statement(edit self, name_room: u32 = u32.max_value()) -> Statement fails Fault {
  claim never panics
  claim terminates
  claim if succeeds { @input.remaining() < (old @input).remaining() }

  @name_room = name_room
  first = @word("a definition or a check")
  found: Statement = if @eat("=") {
    :definition(first.type_name(), @whole_type())
  } else if first.text == "check" and not first.is_quoted {
    :check(@word("a type's name or `=`").type_name(), @fingerprint())
  } else {
    fail :malformed("`=`")
  }

  @skip_gap(crosses_lines: false)
  if not (@eat_line_end() or @input.is_at_end()) { fail :malformed("the line's end") }
  found
}

fn Parser.whole_type(edit self) -> Type fails Fault {
  var open = List<Open>()
  loop {
    decreases @input.remaining()

    spec remaining = @input.remaining()
    var done = @begin_type(edit open)
    while take done is some(inner) {
      invariant @input.remaining() < remaining
      decreases @input.remaining()

      outer = open.pop() else return inner
      done = @continue_type(outer, inner, edit open)
    }
  }
}

// Returns the type that comes next, or else none, having opened it as far as its first inner type.
fn Parser.begin_type(edit self, edit open: List<Open>) -> Type? fails Fault {
  claim if succeeds { @input.remaining() < (old @input).remaining() }

  word = @word("a type")
  kind = word.kind() else return :named(take word.text)
  match kind {
    :boolean => return :boolean
    :text => return :text
    :unsigned => return :unsigned(@width())
    :signed => return :signed(@width())
    :float => return :float(@width())
    :chars => return :chars(@width())
    :list | :optional => {
      @open()
      open.push(if kind is :list { :list } else { :optional })
    }
    :array => {
      @open()
      open.push(:array(@number()))
      @expect_mark(",")
    }
    :record | :choice => {
      @open()
      return @next_field(kind, [], edit open)
    }
  }

  none
}

// Gives an open type its inner one. Returns it if that completes it, or else opens it again.
fn Parser.continue_type(
  edit self,
  take outer: Open,
  take inner: Type,
  edit open: List<Open>,
) -> Type? fails Fault {
  claim if succeeds { @input.remaining() < (old @input).remaining() }

  whole: Type = match take outer {
    :list => :list(inner)
    :optional => :optional(inner)
    :array(length) => :array(length, inner)
    :fields(kind, earlier, name) => {
      var fields = take earlier
      fields.push((name, inner))
      if @eat(",") { return @next_field(kind, fields, edit open) }
      with_fields(kind, fields)
    }
  }

  if not @eat_close() {
    fail :malformed(if whole is :record(_) | :choice(_) { "`,` or `)`" } else { "`)`" })
  }

  whole
}

// Returns a record or a choice if it ends here, or else opens it as far as its next field's type.
fn Parser.next_field(
  edit self,
  kind: Kind,
  take fields: List<Field>,
  edit open: List<Open>,
) -> Type? fails Fault {
  if @eat_close() { return with_fields(kind, fields) }
  name = @word("a field's name or `)`").text
  @name_room = u32.of(Int(@name_room) - name.size) else fail :field_names_too_long
  @expect_mark(":")
  open.push(:fields(kind, fields, name))
  none
}

fn with_fields(kind: Kind, take fields: List<Field>) -> Type {
  if kind is :record { :record(fields) } else { :choice(fields) }
}

fn Parser.width(edit self) -> u32 fails Fault {
  @open()
  width = @number()
  if not @eat_close() { fail :malformed("`)`") }
  width
}

fn Parser.number(edit self) -> u32 fails Fault {
  run = @run_of(digits)
  if run.is_empty() { fail :malformed("a number") }
  u32(run.bytes.parse_digits_max(10, u32.max_value()) else fail :number_too_large)
}

fn Parser.fingerprint(edit self) -> Fingerprint fails Fault {
  run = @run_of(spelling.word_bytes)
  if run.size == 16 and run.bytes.parse_digits_u64(16) is some(value) {
    return Fingerprint { value }
  }

  fail :malformed("a fingerprint of sixteen hex digits")
}

fn Parser.word(edit self, expected: Str) -> Word fails Fault {
  claim if succeeds { @input.remaining() < (old @input).remaining() }

  if @eat("\"") { return Word { text: @rest_of_quotes(), is_quoted: true } }
  run = @run_of(spelling.word_bytes)
  if not spelling.is_bare(run) { fail :malformed(expected) }
  Word { text: run, is_quoted: false }
}

fn Word.kind(self) -> Kind? {
  if @is_quoted { none } else { Kind.from_name(@text) }
}

fn Word.type_name(take self) -> Text fails Fault {
  if @kind() is some(kind) {
    fail :malformed("quotes around {kind.name}, if it's a type's name")
  }

  take @text
}

fn Parser.rest_of_quotes(edit self) -> Text fails Fault {
  var name = ""
  loop {
    invariant if has_stray_return((old @input).rest) { has_stray_return(@input.rest) }

    name.add(@input.eat_until_one_of(escaped))
    if @input.eat("\"") { return name }

    // A control character couldn't be seen in a name, and a line feed would hide a missing quote.
    if not @input.eat("\\") {
      fail :malformed("a closing quote, or `\\x` for a control character")
    }

    name.push(
      @escape() else fail :malformed("`\\\"`, `\\\\`, or `\\x` and two hex digits up to 7f")
    )
  }
}

// Returns what the escape after a backslash stands for.
fn Parser.escape(edit self) -> Ascii? {
  if @input.eat("\"") { return '"' }
  if @input.eat("\\") { return '\\' }
  if not @input.eat("x") { return none }
  high = try (try @input.next()).to_digit(16)
  low = try (try @input.next()).to_digit(16)
  Ascii.of(high * 16 + low)
}

fn Parser.open(edit self) fails Fault {
  @expect_mark("(")
  @depth += 1
}

fn Parser.eat_close(edit self) -> Bool {
  if not @eat(")") { return false }
  @depth -= 1
  true
}

fn Parser.expect_mark(edit self, mark: Str) fails Fault {
  proved require not mark.has('\r')

  if not @eat(mark) { fail :malformed("`{mark}`") }
}

fn Parser.eat(edit self, mark: Str) -> Bool {
  proved require not mark.has('\r')

  @skip_gap(crosses_lines: @depth > 0)
  @input.eat(mark)
}

fn Parser.run_of(edit self, bytes: AsciiSet) -> Str {
  proved require not bytes.has('\r')

  @skip_gap(crosses_lines: @depth > 0)
  @input.eat_while(bytes)
}

fn Parser.skip_gap(edit self, crosses_lines: Bool) {
  loop {
    @input.skip_while(blanks)
    if @input.eat("#") { _ = @input.eat_until_one_of(comment_ends) }
    if not (crosses_lines and @eat_line_end()) { return }
  }
}

// A text with CRLF that's missing its last line feed ends in a carriage return.
fn Parser.eat_line_end(edit self) -> Bool {
  @input.eat("\n") or @input.eat("\r\n") or (@input.remaining() == 1 and @input.eat("\r"))
}

// Whether some carriage return is neither before a line feed nor the last byte.
pub spec fn has_stray_return(text: [u8]) -> Bool {
  any at in 0..text.size - 1 { text[at] == '\r' and text[at + 1] != '\n' }
}
