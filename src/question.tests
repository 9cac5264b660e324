test "a question is answered by its own column, unless that's missing" {
  small = Question { column: 1, test: :at_most(2.5) }
  expect small.answer([:missing, :number(2.5)]) == true
  expect small.answer([:missing, :number(2.6)]) == false
  expect small.answer([:number(1.0), :missing]) is none

  red = Question { column: 0, test: :equals("red") }
  expect red.answer([:category("red")]) == true
  expect red.answer([:category("Red")]) == false
}

test "a limit is a short number near the middle" {
  expect limit_between(3.0, 4.0) == 3.5
  expect limit_between(3.0, 5.0) == 4.0
  expect limit_between(0.1, 0.2) == 0.15
  expect limit_between(1.93, 3.01) == 2.5
  expect "{limit_between(-3.1, 3.0)}" == "0"
}

test "a limit separates even neighboring and extreme numbers" {
  low = each(F64.min_value(), -1.0, 0.0, 1e-300, 0.3, 1e300)
  high = each(low.nextafter(F64.infinity()), F64.max_value())
  expect low <= limit_between(low, high) < high
}

test "a limit between tiny or huge numbers is short too" {
  expect limit_between(1e-20, 2e-20) == 1.5e-20
  expect limit_between(1_999_999.0, 1.1e22) == 6e21
}

type TwoDigits = Int where -99 <= it <= 99

test "at any scale, a limit is near the middle, with at most one digit more than its neighbors" (
  a: TwoDigits,
  b: TwoDigits,
) {
  if a == b { return }
  for power in -300..=300 {
    (low, high) = (F64.from_decimal(min(a, b), power), F64.from_decimal(max(a, b), power))
    limit = limit_between(low, high)
    expect limit.decimal_digits() is some((digits, _)) and digits.abs() < 1000
    expect 0.37 < (limit - low) / (high - low) < 0.63  // It may move by an eighth of the gap.
  }
}
