// Arithmetic to about 31 digits, for the plain solver. It's kept apart from the package's `Wide`,
// so that one slip can't be in both.

// The number is the sum of the two.
pub data Precise { rounded: F64 = 0.0, rest: F64 = 0.0 }

pub fn Precise.new(x: F64) -> Precise { Precise { rounded: x } }

fn sum_of(a: F64, b: F64) -> Precise {
  (large, small) = if a.abs() >= b.abs() { (a, b) } else { (b, a) }
  Precise { rounded: large + small, rest: small - ((large + small) - large) }
}

pub fn Precise.plus(self, other: Precise) -> Precise {
  sum = sum_of(@rounded, other.rounded)
  sum_of(sum.rounded, sum.rest + (@rest + other.rest))
}

pub fn Precise.minus(self, other: Precise) -> Precise {
  @plus(Precise { rounded: -other.rounded, rest: -other.rest })
}

pub fn Precise.times(self, other: Precise) -> Precise {
  product = @rounded * other.rounded
  lost = @rounded.mul_add(other.rounded, -product)
  sum_of(product, lost + (@rounded * other.rest + @rest * other.rounded))
}

pub fn Precise.over(self, other: Precise) -> Precise {
  quotient = @rounded / other.rounded
  sum_of(quotient, @minus(other.times(Precise(quotient))).rounded / other.rounded)
}

test "a third keeps 31 digits" {
  third = Precise(1.0).over(Precise(3.0))
  expect third.rest == F64(1).ldexp(-54) / 3.0
  expect third.plus(third).plus(third).minus(Precise(1.0)).rounded.abs() < 1e-31
  expect third.times(third).times(Precise(9.0)).minus(Precise(1.0)).rounded.abs() < 1e-31
}
