fn statements(text: Str) -> List<Statement> {
  var parser = Parser.new(text), found = List<Statement>()
  while parser.next_start() is not none { found.push(parser.statement()) }
  found
}

fn parsed(text: Str) -> Type {
  [:definition(_, whole)] = statements("A = {text}") else panic("it isn't one definition")
  whole
}

test parsed {
  "boolean"                            => :boolean
  "text"                               => :text
  "unsigned(0)"                        => :unsigned(0)
  "signed(4294967295)"                 => :signed(0xffff_ffff)
  "float ( 32 )"                       => :float(32)
  "chars(000000000000000000000000010)" => :chars(10)
  "list(optional(B))"                  => :list(:optional(:named("B")))
  "array(2,text)"                      => :array(2, :text)
  "record()"                           => :record([])
  "choice(text: check, a: text,)"      => :choice([("text", :named("check")), ("a", :text)])
  "list(\t# (\r\n\nchars\n(\n3\n)\n)#" => :list(:chars(3))
  `"text"`                             => :named("text")
  `"\"\\\x0A\x7f\x410é #"`             => :named("\"\\\n\u{7f}A0é #")
}

test "check is a word of the form only where no = follows it" {
  expect statements("check = check\ncheck check 00000000000000fF\ncheck\"text\"ffffffffffffffff")
    == [
      :definition("check", :named("check")),
      :check("check", Fingerprint { value: 255 }),
      :check("text", Fingerprint { value: u64.max_value() }),
    ]
}

test "lines may be blank or comments, and may end either way" {
  end = each("\n", "\r\n")
  text = "{end} \t{end}# \"B = ({end}\tA=text{each("", " # a")}{each("", "\r", end, "{end}\r")}"
  expect statements(text) == [:definition("A", :text)]
}

fn fault_in(text: Str) -> Text {
  _ = statements(text) catch fault { return "{fault}" }
  "none"
}

const bad_escape = "expected `\\\"`, `\\\\`, or `\\x` and two hex digits up to 7f"
const open_quote = "expected a closing quote, or `\\x` for a control character"
const bad_fingerprint = "expected a fingerprint of sixteen hex digits"

test fault_in {
  "A"                                     => "expected `=`"
  "A\n= text"                             => "expected `=`"
  `"check" A 0123456789abcdef`            => "expected `=`"
  "A =\ntext"                             => "expected a type"
  "A = 3"                                 => "expected a type"
  "1A = text"                             => "expected a definition or a check"
  "é = text"                              => "expected a definition or a check"
  "\u{feff}A = text"                      => "expected a definition or a check"
  "list = text"                           => "expected quotes around list, if it's a type's name"
  "check text 0123456789abcdef"           => "expected quotes around text, if it's a type's name"
  "A = list\n(text)"                      => "expected `(`"
  "A = text()"                            => "expected the line's end"
  `A = "list"(text)`                      => "expected the line's end"
  "A = text\rB = text"                    => "expected the line's end"
  "A = text # \r\r\n"                     => "expected the line's end"
  "A = list(text))"                       => "expected the line's end"
  "A = list(text,)"                       => "expected `)`"
  "A = array(2 text)"                     => "expected `,`"
  "A = chars(0x10)"                       => "expected `)`"
  "A = chars(+1)"                         => "expected a number"
  "A = chars(4294967296)"                 => "a number is over 4294967295"
  "A = array(18446744073709551616, text)" => "a number is over 4294967295"
  "A = record(,)"                         => "expected a field's name or `)`"
  "A = record(a text)"                    => "expected `:`"
  "A = record(a: text\nb: text)"          => "expected `,` or `)`"
  `A = "B`                                => open_quote
  "A = list(\"B\n\")"                     => open_quote
  "A = \"B\t\""                           => open_quote
  `A = "\n"`                              => bad_escape
  `A = "\x80"`                            => bad_escape
  `A = "\x7"`                             => bad_escape
  `A = "\x1é"`                            => bad_escape
  `A = "\`                                => bad_escape
  "check A 0123456789abcde"               => bad_fingerprint
  "check A 00123456789abcdef"             => bad_fingerprint
  "check A 0123456789abcdeg"              => bad_fingerprint
  "check A\n0123456789abcdef"             => bad_fingerprint
}

test "each definition has its own room for field names" {
  var parser = Parser.new("A = record(ab: choice(\"\\x00\": B))\n".repeat(3))
  _ = parser.statement(name_room: 3)
  _ = parser.statement(name_room: 3)
  expect parser.statement(name_room: 2) fails :field_names_too_long
}
