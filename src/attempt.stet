// What the caller asks of an island's cycles, and what they come to.
import ./gauge { Gauge }
import ./wide { Wide }

// The defaults suit most problems.
pub data Options {
  // An island has converged when its residual is at most this.
  tolerance: F64 = 1e-8,
  // How many cycles each island may take.
  max_cycles: Int = 200,
  // An insulated island is unsolvable if its sources add up to more than this share of their sizes.
  // A smaller remainder is taken to be rounding, and each source gives up its share of it.
  balance_tolerance: F64 = 1e-12,
}

pub type InvalidOption = tolerance | max_cycles | balance_tolerance

InvalidOption is Shown {
  fn text(self) -> Text {
    match self {
      :tolerance => "tolerance has to be finite, and 0 or more"
      :max_cycles => "max_cycles has to be 0 or more"
      :balance_tolerance => "balance_tolerance has to be from 0 to 1"
    }
  }
}

internal fn Options.validate(self) fails InvalidOption {
  if not (@tolerance.is_finite() and @tolerance >= 0.0) { fail :tolerance }
  if @max_cycles < 0 { fail :max_cycles }
  if not 0.0 <= @balance_tolerance <= 1.0 { fail :balance_tolerance }
}

pub type Outcome =
  | converged
  | unsolvable  // It's insulated, and its sources don't balance.
  | out_of_cycles
  | out_of_range  // Its values or flows are too large or too small for floats.

// An island that ran out of cycles keeps the values that it had reached.
pub fn Outcome.has_values(self) -> Bool { self is :converged | :out_of_cycles }

// `residuals[n]` is the residual after n cycles. An unsolvable island has none, and no field.
pub data Attempt {
  outcome: Outcome,
  gauge: Gauge = Gauge {},
  field: List<Wide>,  // Each node's reading in that gauge.
  residuals: List<F64>,
  is_guessed: Bool = false,  // Whether the field comes from the guess, and was measured so.
}

// ### Words for claims

pub spec fn are_valid(options: Options) -> Bool {
  0.0 <= options.tolerance <= F64.max_value()
    and options.max_cycles >= 0
    and 0.0 <= options.balance_tolerance <= 1.0
}

// Whether an island is called converged just if its last residual is within the tolerance, and took
// no more cycles than it may. Dropping a guess doesn't start the count again.
pub spec fn keeps_to(options: Options, outcome: Outcome, residuals: [F64]) -> Bool {
  (outcome is :converged) == ends_within(residuals, options.tolerance)
    and residuals.size <= max(options.max_cycles, 0) + 1
}

spec fn ends_within(residuals: [F64], tolerance: F64) -> Bool {
  residuals.size > 0 and residuals[residuals.size - 1] <= tolerance
}
