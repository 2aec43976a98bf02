// Exact fractions of 0 or more. A sum over stands with different numbers of plots has a denominator
// that outgrows an i128.
import big { Integer }
import ./estimate { is_nearest, is_nearest_root }

pub type Fraction { top: Integer, bottom: Integer }
  claim @top.value() >= 0 and @bottom.value() >= 1

pub fn Fraction.new(top: i128, bottom: i128 = 1) -> Fraction {
  require top >= 0, bottom >= 1

  Fraction { top: Integer.from_i128(top), bottom: Integer.from_i128(bottom) }
}

pub fn sum(terms: [Fraction]) -> Fraction {
  var total = Fraction(0)
  for term in terms { total = total.plus(term) }

  total
}

fn Fraction.plus(self, other: Fraction) -> Fraction {
  Fraction {
    top: @top.mul(other.bottom).add(other.top.mul(@bottom)),
    bottom: @bottom.mul(other.bottom),
  }
}

pub fn Fraction.times(self, other: Fraction) -> Fraction {
  Fraction { top: @top.mul(other.top), bottom: @bottom.mul(other.bottom) }
}

// Returns none if `other` is zero.
pub fn Fraction.over(self, other: Fraction) -> Fraction? {
  if other.top.is_zero() { return none }
  Fraction { top: @top.mul(other.bottom), bottom: @bottom.mul(other.top) }
}

// Returns the nearest whole number. A tie goes up.
pub fn Fraction.nearest(self) -> Int {
  claim is_nearest(result, @top.value(), @bottom.value())

  (@floor_of_times(2) + 1) / 2
}

// The same of its square root.
pub fn Fraction.nearest_root(self) -> Int {
  claim is_nearest_root(result, @top.value(), @bottom.value())

  (@floor_of_times(4).isqrt() + 1) / 2
}

fn Fraction.floor_of_times(self, n: Int) -> Int {
  claim result * @bottom.value() <= n * @top.value() < (result + 1) * @bottom.value()

  division = @top.mul_int(n).div_rem_floor(@bottom) else panic("a denominator isn't zero")
  division.quotient.to_int() else panic("what's rounded fits in an Int")
}
