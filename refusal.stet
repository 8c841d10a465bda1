// The words in which a caller is told why a text can't be read.
import ./fingerprint { Fingerprint }
import ./spelling
import ./types { Unresolved }

// The first faulty definition or check begins on this line, counted from 1.
pub data Refusal { line: Int, fault: Fault }

pub Refusal is Shown {
  fn text(self) -> Text {
    claim @fault is :malformed(_) or spelling.is_printable(result)

    "line {@line}: {@fault}"
  }
}

pub type Fault =
  | malformed(Text)  // The text is outside the form, and this says what was expected there.
  | number_too_large
  | field_names_too_long
  | repeated_field(Text)
  | defined_twice(Text)
  | wrong_fingerprint(Text, Fingerprint)  // The text gives this checked type this one instead.
  | no_fingerprint(Text, Unresolved)      // In the text, this checked type reaches a broken name.
  // Only filling gaps gives this. The text meets this type's check, but the type reaches a conflict
  // that would leave it with another fingerprint in the schema, or with none. The list has every
  // conflict that it reaches in the text, harmless or not, in the order of their bytes.
  | check_conflicts(Text, List<Text>)

// Names come from outsiders, so they're spelled as in a text, which escapes ASCII's controls.
pub Fault is Shown {
  fn text(self) -> Text {
    // What was expected is in the parser's own words, and has no name.
    claim self is :malformed(_) or spelling.is_printable(result)

    match self {
      :malformed(expected) => "expected {expected}"
      :number_too_large => "a number is over {u32.max_value()}"
      :field_names_too_long => "the definition's field names add up to 4 GiB or more"
      :repeated_field(name) => "two fields are named {spelling.of_field(name)}"
      :defined_twice(name) => "{spelling.of_type(name)} is defined twice"
      :wrong_fingerprint(name, found) =>
        "{spelling.of_type(name)} has the fingerprint {found}, and not the stated one"
      :no_fingerprint(name, problem) => {
        reason = match problem {
          :undefined(other) => "the text doesn't define {spelling.of_type(other)}"
          :alias_loop(other) => "{spelling.of_type(other)} is only an alias for itself"
        }

        "{spelling.of_type(name)} can't be checked, since {reason}"
      }
      :check_conflicts(name, conflicts) => {
        listed = conflicts.map(other => spelling.of_type(other)).join(", ")
        reason = "it reaches a conflict: {listed}"
        "{spelling.of_type(name)} wouldn't have the stated fingerprint, since {reason}"
      }
    }
  }
}
