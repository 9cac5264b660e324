// Scores are exact fractions, because rounding could break a tie that column order has to settle.
import big

pub data Fraction { top: i128, bottom: i128 } where bottom > 0

pub fn Fraction.whole(n: Int) -> Fraction { Fraction { top: n, bottom: 1 } }

// A fraction whose parts have no limit, for claims.
pub spec data Ratio { top: Int, bottom: Int } where bottom > 0

pub spec fn Ratio.zero() -> Ratio { Ratio { top: 0, bottom: 1 } }
pub spec fn Fraction.exact(self) -> Ratio { Ratio { top: @top, bottom: @bottom } }
pub spec fn is_greater(a: Ratio, b: Ratio) -> Bool { a.top * b.bottom > b.top * a.bottom }

pub fn Fraction.exceeds(self, other: Fraction) -> Bool {
  claim result == is_greater(@exact(), other.exact())

  if @top.checked_mul(other.bottom) is some(left)
      and other.top.checked_mul(@bottom) is some(right) {
    return left > right
  }

  // Gini gains get this large from about 400,000 rows.
  wide_product(@top, other.bottom).compare(wide_product(other.top, @bottom)) > 0
}

fn wide_product(a: i128, b: i128) -> big.Integer {
  big.Integer.from_i128(a).mul(big.Integer.from_i128(b))
}

test "fractions are compared exactly, however large their parts are" {
  n = each(i128(10), i128.max_value() - 2)
  smaller = Fraction { top: n, bottom: n + 1 }
  larger = Fraction { top: n + 1, bottom: n + 2 }
  expect larger.exceeds(smaller) and not smaller.exceeds(larger) and not larger.exceeds(larger)
}
