// Rule 10: a carriage return that doesn't end a line is refused, since an editor may show what
// follows it as another line.
import typeprint { Schema }
import ./refusals
import ./text_samples { airline }

// Returns the line at which both ways of reading refuse a text as outside the form.
fn malformed_line(text: Str) -> Int {
  var schema = airline()
  refusal = refusals.caught(edit schema, :read_text, text)
  expect refusal.fault is :malformed(_)
  expect refusals.caught(edit schema, :fill_gaps, text) == refusal
  refusal.line
}

test malformed_line {
  "# fares\rCents = unsigned(64)\rcheck Cents 0000000000000000\r" => 1
  "A = text\n\n# x\rB = text"                                     => 3
  "A = text\nB = text # x\rC = text"                              => 2
  "A = text\nB = record(\na: text, # x\rb: text\n)"               => 2
}

test "a comment may end in a carriage return, before a line feed or as the last byte" {
  var plain = Schema.new(), filled = Schema.new()
  text = "A = text # x\r\n# end\r"
  expect plain.read_text(text).is_empty() and filled.fill_gaps(text).checked.is_empty()
  expect plain.whole_text() == "A = text\n" and filled.whole_text() == "A = text\n"
}
