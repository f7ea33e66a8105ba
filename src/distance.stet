// Measures between numbers by their decimals. As floats, 20.1 and 20 are a little over 0.1 apart.

pub fn is_within(a: F64, b: F64, limit: F64) -> Bool {
  claim never panics
  claim terminates

  (lowest, highest) = surroundings(a, limit)
  if not (lowest <= b <= highest) { return false }
  (some(minus_high), some(low), some(most)) =
    (written(-max(a, b)), written(min(a, b)), written(limit)) else return false
  sign_of_sum(minus_high, low, most) >= 0
}

// A range that has every number within the limit of `amount`, and a little over for rounding.
pub fn surroundings(amount: F64, limit: F64) -> (F64, F64) {
  reach = limit + (amount.abs() + limit) * 1e-15 + 1e-300
  (amount - reach, amount + reach)
}

type Digits = Int where -100_000_000_000_000_000 < it < 100_000_000_000_000_000
type Exponent = Int where -400 <= it <= 400

// The digits, times 10 to that power.
data Written { digits: Digits, exponent: Exponent }

fn written(amount: F64) -> Written? {
  (digits, exponent) = try amount.decimal_digits()
  Written { digits, exponent }
}

const decisive = 500_000_000_000_000_000  // Well over what any two numbers' digits add up to.

// Adds from the highest power down. Once the sum is decisive, the rest can't change its sign.
fn sign_of_sum(a: Written, b: Written, c: Written) -> Int {
  var first = a, second = b, third = c
  if first.exponent < second.exponent { swap(edit first, edit second) }
  if second.exponent < third.exponent { swap(edit second, edit third) }
  if first.exponent < second.exponent { swap(edit first, edit second) }
  partial = add_below(first.digits, first.exponent - second.exponent, second.digits)
  add_below(partial, second.exponent - third.exponent, third.digits).sign()
}

// Adds digits that are that many places lower. The result stops growing once it's decisive.
fn add_below(sum: Int, places: Int, digits: Digits) -> Int {
  require -11 * decisive <= sum <= 11 * decisive

  var shifted = sum
  for _ in 0..places {
    if shifted <= -decisive or shifted >= decisive { break }
    shifted *= 10
  }

  shifted + digits
}
