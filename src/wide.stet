// A number that's kept as the sum of two floats, which gives it about 32 digits.
//
// Flows come from the differences between neighbors. Inside a good conductor, or on top of a large
// offset, those can be smaller than one float's last digit, and the residual could then never fall.
import math { ExactSum }

// `high` is always the float that's nearest to the sum.
pub data Wide { high: F64, low: F64 = 0.0 }

pub inline fn Wide.plus(self, x: F64) -> Wide {
  sum = two_sum(@high, x)
  two_sum(sum.high, sum.low + @low)
}

pub inline fn Wide.minus(self, other: Wide) -> Wide { @plus(-other.high).plus(-other.low) }

// The difference, as one float.
pub inline fn Wide.rounded_minus(self, other: Wide) -> F64 {
  (@high - other.high) + (@low - other.low)
}

// This is exact, unless it overflows or underflows.
pub inline fn Wide.times(self, power_of_two: F64) -> Wide {
  Wide { high: power_of_two * @high, low: power_of_two * @low }
}

// The difference times a factor, which needn't be a power of two.
pub inline fn Wide.scaled_minus(self, other: Wide, factor: F64) -> Wide {
  // The lows may cancel what the highs leave, so that's done before anything is multiplied.
  highs = two_sum(@high, -other.high)
  difference = two_sum(highs.high, highs.low + (@low - other.low))
  product = factor * difference.high
  two_sum(product, factor.mul_add(difference.high, -product) + factor * difference.low)
}

// Adds x to a float, and returns what rounding lost.
pub inline fn add_rounded(edit total: F64, x: F64) -> F64 {
  sum = two_sum(total, x)
  total = sum.high
  sum.low
}

// The mean of finite numbers, even if their sum would overflow. It's exact if they're all the same.
pub fn mean(numbers: [F64]) -> Wide {
  require numbers.size > 0

  // Rounding can take this estimate past the largest float. The exact remainder then corrects it.
  count = F64(numbers.size)
  rough = math.sum_of(numbers, number => number / count).clamp(-F64.max_value(), F64.max_value())
  var remainder = ExactSum()
  for number in numbers { remainder.add_all([number, -rough]) }
  two_sum(rough, remainder.value() / count)
}

// Knuth's two-sum. The order of these steps is what recovers the rounding error.
inline fn two_sum(a: F64, b: F64) -> Wide {
  high = a + b
  from_b = high - a
  Wide { high, low: (a - (high - from_b)) + (b - from_b) }
}

test "a change far below the last digit is kept" {
  start = Wide { high: 300.0 }
  expect start.plus(1e-25).rounded_minus(start) == 1e-25
  expect start.plus(1e-25).plus(-300.0) == Wide { high: 1e-25 }
}

test "a small term that's lost beside a large one is handed back" {
  var total = 1.0
  expect add_rounded(edit total, 1e-25) == 1e-25 and total == 1.0
  expect add_rounded(edit total, -1.0) == 0.0 and total == 0.0
}

test "the mean of equal numbers is that number" {
  number = each(0.1, 5e-324, 1e300, F64.max_value(), -F64.max_value())
  expect mean(List.filled(each(1..12), number)) == Wide { high: number }
}

test "a mean keeps what's below its numbers' last digits" {
  expect mean([1e16, 1e16 + 2.0]).rounded_minus(Wide { high: 1e16 }) == 1.0
  expect mean([1e308, 1e308, 5.0, -1e308, -1e308]) == Wide { high: 1.0 }
}
