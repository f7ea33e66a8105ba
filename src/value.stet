// What a sensor, a switch or a device can read.

pub type Value = number(F64) | word(Text) | unavailable

// Numbers are compared by amount, so 21.0 is 21, and words whatever their case.
pub fn Value.parse(text: Str) -> Value {
  if text.to_float() is some(amount) and amount.is_finite() { return :number(amount) }
  word = text.lower_ascii()
  if word == "unavailable" or word == "unknown" { :unavailable } else { :word(word) }
}

pub Value is Shown {
  fn text(self) -> Text {
    match self {
      :number(amount) => "{amount}"
      :word(word) => word
      :unavailable => "unavailable"
    }
  }
}

expect Value.parse("21.0") == Value.parse("21")
expect Value.parse("ON") == :word("on")
expect Value.parse("NaN") == :word("nan")
expect Value.parse("Unknown") == :unavailable
