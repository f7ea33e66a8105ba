// What a sensor, a switch or a device can read.

pub type Value = number(F64) | word(Text) | unavailable

// Numbers are compared by amount, so 21.0 is 21, and words whatever their case.
pub fn Value.parse(text: Str) -> Value {
  if text.to_float() is some(amount) and amount.is_finite() and not is_code(text, amount) {
    return :number(amount)
  }

  word = text.lower_ascii()
  if word == "unavailable" or word == "unknown" { :unavailable } else { :word(word) }
}

// Unlike `==`, this tells 0 from -0.
pub fn Value.is_identical(self, other: Value) -> Bool {
  claim if result { identical(self, other) }

  (:number(a), :number(b)) = (self, other) else return self == other
  a.bits() == b.bits()
}

const first_inexact = 9_007_199_254_740_992.0  // From here on, an F64 skips whole numbers.

// A color such as 00e100, or a long id, would be equal to others if it were taken as a number.
fn is_code(text: Str, amount: F64) -> Bool {
  bytes = text.trim_prefix("-").bytes
  bytes.all(byte => byte.is_digit() or byte.is_letter())
    and (bytes.any(byte => byte.is_letter()) or amount.abs() >= first_inexact)
}

pub Value is Shown {
  fn text(self) -> Text {
    match self {
      :number(amount) => "{amount}"
      :word(word) => word
      :unavailable => "unavailable"
    }
  }
}

pub type Test = equals(Value) | differs(Value) | above(F64) | below(F64)

// Nothing is known of an unavailable value, so it passes no test, not even `differs`.
pub fn Test.passes(self, value: Value) -> Bool {
  if value is :unavailable { return false }
  match self {
    :equals(wanted) => value == wanted
    :differs(unwanted) => value != unwanted
    :above(limit) => value is :number(amount) and amount > limit
    :below(limit) => value is :number(amount) and amount < limit
  }
}

pub Test is Shown {
  fn text(self) -> Text {
    match self {
      :equals(wanted) => "{wanted}"
      :differs(unwanted) => "not {unwanted}"
      :above(limit) => "above {limit}"
      :below(limit) => "below {limit}"
    }
  }
}

test "a limit is neither above nor below itself, and a word is neither" {
  expect Test.above(20.0).passes(:number(20.5)) and Test.below(20.0).passes(:number(-1.0))
  expect not each(Test.above(20.0), Test.below(20.0)).passes(Value.parse(each("20", "warm")))
}

expect not Test.differs(:word("open")).passes(:unavailable)
expect Value.parse("21.0") == Value.parse("21")
expect Value.parse(each("1000", "1e+3", "1.0E3", "10000e-1")) == :number(1000.0)
expect Value.parse("21.299999999999997") is :number(_)
expect Value.parse("ON") == :word("on")
expect Value.parse("NaN") == :word("nan")
expect Value.parse("Unknown") == :unavailable

test "different ids are different values" (id: u64) {
  expect Value.parse("{id}") != Value.parse("{id ^ 1}")
  expect Value.parse("-{id / 2}") != Value.parse("-{(id / 2) ^ 1}")
}

test "different codes in hex are different values" {
  codes = List.filled_by(0x10000, code => Value.parse(code.hex(4)))
  expect Set.of(codes.map(code => "{code}")).size == codes.size
}
