// Measures between numbers by their decimals. As floats, 20.1 and 20 are a little over 0.1 apart.
import big { Integer }

pub fn is_within(a: F64, b: F64, limit: F64) -> Bool {
  // Floats are much quicker, and their errors are too small to matter unless it's a close call.
  excess = (a - b).abs() - limit
  doubt = (a.abs() + b.abs() + limit) * 1e-12 + F64.smallest_normal()
  if excess.abs() > doubt { return excess < 0.0 }
  (x, y, most) = (decimal_of(a), decimal_of(b), decimal_of(limit))
  unit = min(min(x.exponent, y.exponent), most.exponent)
  x.in_units(unit).sub(y.in_units(unit)).abs().compare(most.in_units(unit)) <= 0
}

data Written { digits: Int, exponent: Int }

fn decimal_of(amount: F64) -> Written {
  (digits, exponent) = amount.decimal_digits() else panic("only finite numbers are read")
  Written { digits, exponent }
}

// Counts it in units of 10 to that power.
fn Written.in_units(self, power: Int) -> Integer {
  Integer.from_int(10).pow(@exponent - power).mul_int(@digits)
}

expect is_within(20.1, 20.0, 0.1) and is_within(-20.1, -20.0, 0.1) and is_within(0.1, 0.4, 0.3)
expect not is_within(20.100000000000005, 20.0, 0.1)

test "the largest and the smallest numbers are measured exactly" {
  expect is_within(1e308, 5e-324, 1e308) and not is_within(1e308, -5e-324, 1e308)
  expect not is_within(F64.max_value(), F64.min_value(), F64.max_value())
  expect is_within(5e-324, 1e-323, 5e-324) and not is_within(-5e-324, 1e-323, 1e-323)
}

test "it agrees with whole numbers, wherever the point is" (start: i32, limit: u16, places: u8) {
  gap = (Int(limit) + each(-1, 0, 1, 500)) * each(-1, 1)
  [a, b, most] = [Int(start), start + gap, limit].map(n => F64.from_decimal(n, 20 - Int(places)))
    else panic("it has three numbers")
  expect is_within(a, b, most) == (gap.abs() <= limit)
}
