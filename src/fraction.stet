// Scores are exact fractions, because rounding could break a tie that column order has to settle.
import big

// This is units + top / bottom. With the whole units kept apart, a Gini gain's parts grow with the
// cube of its rows' weight. As one fraction, its top would grow with the fourth power.
pub data Fraction { units: i128, top: i128, bottom: i128 } where 0 <= top < bottom

pub fn Fraction.whole(n: Int) -> Fraction { Fraction { units: n, top: 0, bottom: 1 } }

pub fn Fraction.new(top: i128, bottom: i128) -> Fraction {
  require top >= 0, bottom > 0
  claim result.exact() == Ratio { top, bottom }

  units = top / bottom
  Fraction { units, top: top - units * bottom, bottom }
}

// A fraction whose parts have no limit, for claims.
pub spec data Ratio { top: Int, bottom: Int } where bottom > 0

pub spec fn Ratio.zero() -> Ratio { Ratio { top: 0, bottom: 1 } }

pub spec fn Fraction.exact(self) -> Ratio {
  Ratio { top: @units * @bottom + @top, bottom: @bottom }
}

pub spec fn is_greater(a: Ratio, b: Ratio) -> Bool { a.top * b.bottom > b.top * a.bottom }

pub fn Fraction.minus(self, other: Fraction) -> Fraction {
  claim result.exact().top == @exact().top * other.bottom - other.exact().top * @bottom
  claim result.bottom == @bottom * other.bottom

  units = @units - other.units
  top = @top * other.bottom - other.top * @bottom
  bottom = @bottom * other.bottom
  if top < 0 {
    Fraction { units: units - 1, top: top + bottom, bottom }
  } else {
    Fraction { units, top, bottom }
  }
}

pub fn Fraction.exceeds(self, other: Fraction) -> Bool {
  claim result == is_greater(@exact(), other.exact())

  if @units != other.units { return @units > other.units }
  if @top.checked_mul(other.bottom) is some(left)
      and other.top.checked_mul(@bottom) is some(right) {
    return left > right
  }

  // Gini gains get this large from rows that weigh about 4 million.
  wide_product(@top, other.bottom).compare(wide_product(other.top, @bottom)) > 0
}

fn wide_product(a: i128, b: i128) -> big.Integer {
  big.Integer.from_i128(a).mul(big.Integer.from_i128(b))
}

test "fractions are compared exactly, however large their parts are" {
  n = each(i128(10), i128.max_value() - 2)
  smaller = Fraction(n, n + 1)
  larger = Fraction(n + 1, n + 2)
  expect larger.exceeds(smaller) and not smaller.exceeds(larger) and not larger.exceeds(larger)
}

test "a difference borrows a unit when it has to" {
  expect Fraction(7, 2).minus(Fraction(4, 3)) == Fraction(13, 6)
  expect Fraction(7, 3).minus(Fraction(3, 2)) == Fraction(5, 6)
  expect Fraction.whole(1).exceeds(Fraction(5, 6)) and not Fraction(5, 6).exceeds(Fraction.whole(1))
}
