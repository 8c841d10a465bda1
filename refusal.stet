// The words in which a caller is told why a text can't be read.

pub type Fault =
  | malformed(Text)  // The text is outside the form, and this says what was expected there.
  | number_too_large
  | field_names_too_long

pub Fault is Shown {
  fn text(self) -> Text {
    match self {
      :malformed(expected) => "expected {expected}"
      :number_too_large => "a number is over {u32.max_value()}"
      :field_names_too_long => "the definition's field names add up to 4 GiB or more"
    }
  }
}
