import big { Integer }

expect is_within(20.1, 20.0, 0.1) and is_within(-20.1, -20.0, 0.1) and is_within(0.1, 0.4, 0.3)
expect not is_within(20.100000000000005, 20.0, 0.1)

test "the largest and the smallest numbers are measured exactly" {
  expect is_within(1e308, 5e-324, 1e308) and not is_within(1e308, -5e-324, 1e308)
  expect not is_within(F64.max_value(), F64.min_value(), F64.max_value())
  expect is_within(5e-324, 1e-323, 5e-324) and not is_within(-5e-324, 1e-323, 1e-323)
}

test "a distance agrees with whole numbers, wherever the point is" (
  start: i32,
  limit: u16,
  places: u8,
) {
  gap = (Int(limit) + each(-1, 0, 1, 500)) * each(-1, 1)
  [a, b, most] = [Int(start), start + gap, limit].map(n => F64.from_decimal(n, 20 - Int(places)))
    else panic("it has three numbers")
  expect is_within(a, b, most) == (gap.abs() <= limit)
}

test "a distance agrees with exact arithmetic on numbers of any size" (
  digits: [i32; 3],
  powers: [i8; 3],
) {
  [a, b, limit] =
    [0, 1, 2].map(i => F64.from_decimal(digits[i], powers[i] / 8)) else panic("it has three")
  [x, y, most] = [0, 1, 2].map(i => Integer.from_int(10).pow(powers[i] / 8 + 16).mul_int(digits[i]))
    else panic("it has three")
  expect is_within(a, b, limit) == (x.sub(y).abs().compare(most) <= 0)
}

test "rounding never puts a number that's just within the limit outside it" (
  start: Int,
  limit: u32,
) {
  (amount, power) = (start % 100_000_000_000_000, each(-320, -17, -9, -1, 0, 7, 290))
  [a, b, most] = [amount, amount + each(-1, 1) * Int(limit), Int(limit)].map(
    n => F64.from_decimal(n, power)
  ) else panic("it has three numbers")
  expect is_within(a, b, most)
}
