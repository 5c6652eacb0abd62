// Solves one island, by running cycles until its residual is small enough.
import ./attempt { Attempt, Options, Outcome, ends_within }
import ./cycle { Hierarchy }
import ./descent { Descent }
import ./equations { Equations }
import ./gauge { Gauge }
import ./gauged { Gauged }
import ./paths { Paths }
import ./residual { measure, measure_guess }
import ./sources
import ./trial { Trial }
import ./wide { Wide }

pub fn solve(take equations: Equations, options: Options, guess: List<F64>? = none) -> Attempt {
  require equations.size() > 0

  claim (result.outcome is :unsolvable)
    == (equations.anchors.is_empty()
      and not sources.are_balanced(equations.sources.amounts(), options.balance_tolerance))
  claim result.field.size == if result.outcome is :unsolvable { 0 } else { equations.size() }
  claim (result.outcome is :converged) == ends_within(result.residuals, options.tolerance)
  claim if result.outcome is not :unsolvable {
    identical(
      result.residuals.last(),
      residual_of(equations, result.gauge, result.field, result.is_guessed),
    )
  }

  claim if guess is none { not result.is_guessed }

  // Dropping a guess doesn't start the count again.
  claim result.residuals.size <= max(options.max_cycles, 0) + 1

  if equations.is_insulated()
      and not sources.are_balanced(equations.sources.amounts(), options.balance_tolerance) {
    return Attempt { outcome: :unsolvable, field: [], residuals: [] }
  }

  gauge = Gauge.for_island(equations)
  iterate(Gauged(equations, gauge), options, guess)
}

// Only claims call this. It's optional so that they needn't show that it returns.
pub fn residual_of(equations: Equations, gauge: Gauge, field: [Wide], is_guessed: Bool) -> F64? {
  measured(Gauged(equations, gauge), field, is_guessed)
}

// This too is only for claims.
fn measured(gauged: Gauged, field: [Wide], is_guessed: Bool) -> F64? {
  if not is_guessed { return measure(gauged, field).residual }
  measure_guess(gauged, field, Paths(gauged.network)).residual
}

// The field that the cycles from a guess had reached when it was dropped.
data Dropped { field: List<Wide>, residual: F64 }

fn iterate(gauged: Gauged, options: Options, guess: List<F64>?) -> Attempt {
  claim identical(result.gauge, gauged.gauge)
  claim result.outcome is not :unsolvable and result.field.size == gauged.size()
  claim (result.outcome is :converged) == ends_within(result.residuals, options.tolerance)
  claim identical(result.residuals.last(), measured(gauged, result.field, result.is_guessed))
  claim if guess is none { not result.is_guessed }
  claim result.residuals.size <= max(options.max_cycles, 0) + 1

  var field = gauged.usual_start()
  var trial: Trial? = none  // There's one for as long as the field comes from the guess.
  if guess is some(values) and guessed_start(gauged, values) is some(start) {
    trial = Trial(measure(gauged, field), options.tolerance, Paths(gauged.network))
    field = start
  }

  var residuals = List<F64>()
  var dropped: Dropped? = none
  var hierarchy = Hierarchy(gauged.network), descent = Descent(gauged, field)
  loop {
    invariant if trial is some(running) {
      guess is not none
        and Paths(gauged.network) returns _
        and identical(running.paths, Paths(gauged.network))
    }

    invariant if dropped is some(kept) {
      guess is not none
        and kept.field.size == gauged.size()
        and kept.residual > options.tolerance
        and identical(some(kept.residual), measured(gauged, kept.field, is_guessed: true))
    }

    decreases options.max_cycles - residuals.size

    // This is worked out afresh from the field, so that no estimate of it can drift.
    var balance = if trial is some(running) {
      measure_guess(gauged, descent.field, running.paths)
    } else {
      measure(gauged, descent.field)
    }

    prove identical(some(balance.residual), measured(gauged, descent.field, trial is not none))

    cycles = residuals.size
    if edit trial is some(running) and not running.keeps_guess(balance, cycles) {
      if options.tolerance < balance.residual < 1.0 {
        dropped = Dropped { field: descent.field, residual: balance.residual }
      }

      // From here on, each cycle is just what it would be without a guess.
      trial = none
      descent = Descent(gauged, gauged.usual_start())
      balance = measure(gauged, descent.field)
    }

    residuals.push(balance.residual)
    is_guessed = trial is not none
    if verdict(balance.residual, cycles, options, is_guessed) is some(outcome) {
      if outcome is :out_of_cycles and dropped is some(kept) and kept.residual < balance.residual {
        residuals[cycles] = kept.residual
        return Attempt {
          outcome,
          gauge: gauged.gauge,
          field: kept.field,
          residuals,
          is_guessed: true,
        }
      }

      return Attempt {
        outcome,
        gauge: gauged.gauge,
        field: descent.into_field(),
        residuals,
        is_guessed,
      }
    }

    descent.step(gauged, edit hierarchy, balance)

    // A step from a guess can leave a level that dwarfs the field's range. The rounding of its mean
    // would stay behind, where no residual sees it, so that level is taken off exactly.
    if trial is not none and gauged.pin is some(pin) { descent.shift_to_zero_at(pin.node) }
    if gauged.is_insulated() { descent.shift_to_zero_mean() }
  }
}

// Returns none if scaling it, or shifting it to a mean of 0, overflows.
fn guessed_start(gauged: Gauged, guess: [F64]) -> List<Wide>? {
  require guess.size == gauged.size(), guess.size > 0

  var start = guess.map(value => gauged.gauge.reading_of(value))
  if gauged.is_insulated() {
    mean = wide.mean(guess).times(gauged.gauge.scale)
    for edit reading in start { reading = reading.minus(mean) }
  }

  if start.all(reading => reading.high.is_finite()) { start } else { none }
}

// Returns none if it's worth another cycle. A guess can be out of range where the answer isn't.
fn verdict(residual: F64, cycles: Int, options: Options, is_guessed: Bool) -> Outcome? {
  if residual <= options.tolerance { return :converged }
  if residual.is_nan() and not is_guessed { return :out_of_range }
  if cycles >= options.max_cycles { :out_of_cycles } else { none }
}
