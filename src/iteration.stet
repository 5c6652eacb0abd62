// Solves one island, by running cycles until its residual is small enough.
import ./attempt { Attempt, Options, Outcome }
import ./cycle { Hierarchy }
import ./descent { Descent }
import ./equations { Equations }
import ./gauge { Gauge }
import ./gauged { Gauged }
import ./paths { Paths }
import ./residual { measure, measure_guess, residual_of }
import ./sources
import ./trial { Dropped, Trial, better_of, guessed_start }
import ./wide { Wide }

pub fn solve(take equations: Equations, options: Options, guess: List<F64>? = none) -> Attempt {
  require equations.size() > 0

  claim (result.outcome is :unsolvable)
    == (equations.anchors.is_empty()
      and not sources.are_balanced(equations.sources.amounts(), options.balance_tolerance))
  claim if result.outcome is :unsolvable {
    result.field.is_empty() and result.residuals.is_empty()
  } else {
    is_truthful(result, Gauged(equations, result.gauge), options)
  }

  claim if guess is none { not result.is_guessed }

  if equations.is_insulated()
      and not sources.are_balanced(equations.sources.amounts(), options.balance_tolerance) {
    return Attempt { outcome: :unsolvable, field: [], residuals: [] }
  }

  gauge = Gauge.for_island(equations)
  gauged = Gauged(equations, gauge)
  if guess is some(values) and guessed_start(gauged, values) is some(start) {
    return from_guess(gauged, options, start)
  }

  from_usual_start(gauged, options, Hierarchy(gauged.network), residuals: [])
}

// It's given the residuals of any cycles that a guess has used up. Apart from counting toward the
// limit, those change nothing.
fn from_usual_start(
  gauged: Gauged,
  options: Options,
  take hierarchy: Hierarchy,
  take residuals: List<F64>,
) -> Attempt {
  proved require residuals.size <= max(options.max_cycles, 0)

  claim is_truthful(result, gauged, options) and not result.is_guessed

  var descent = Descent(gauged, gauged.usual_start())
  loop {
    decreases options.max_cycles - residuals.size

    // This is worked out afresh from the field, so that no estimate of it can drift.
    balance = measure(gauged, descent.field)
    cycles = residuals.size
    residuals.push(balance.residual)
    if outcome_after(cycles, balance.residual, options) is some(outcome) {
      return Attempt { outcome, gauge: gauged.gauge, field: descent.into_field(), residuals }
    }

    descent.step(gauged, edit hierarchy, balance)
    if gauged.is_insulated() { descent.shift_to_zero_mean() }
  }
}

// Returns none if it's worth another cycle.
fn outcome_after(cycles: Int, residual: F64, options: Options) -> Outcome? {
  if residual <= options.tolerance { return :converged }
  if residual.is_nan() { return :out_of_range }
  if cycles >= options.max_cycles { :out_of_cycles } else { none }
}

fn from_guess(gauged: Gauged, options: Options, take start: List<Wide>) -> Attempt {
  claim is_truthful(result, gauged, options)

  paths = Paths(gauged.network)
  var hierarchy = Hierarchy(gauged.network)
  match take try_guess(gauged, options, start, paths, edit hierarchy) {
    :kept(kept) => kept
    :dropped(dropped, residuals) =>
      better_of(dropped, from_usual_start(gauged, options, hierarchy, residuals))
  }
}

// A dropped guess comes with the residuals from before its drop.
type Ending = kept(Attempt) | dropped(Dropped, List<F64>)

// These cycles are measured more strictly, and a Trial decides when they end. The paths are taken
// so that they're freed before any cycles from the usual start.
fn try_guess(
  gauged: Gauged,
  options: Options,
  take start: List<Wide>,
  take paths: Paths,
  edit hierarchy: Hierarchy,
) -> Ending {
  proved require Paths(gauged.network) returns _ and identical(paths, Paths(gauged.network))

  claim match result {
    :kept(kept) => is_truthful(kept, gauged, options)
    :dropped(dropped, _) =>
      identical(some(dropped.residual), residual_of(gauged, dropped.field, is_guessed: true))
  }

  var trial = Trial(measure(gauged, gauged.usual_start()), options)
  var descent = Descent(gauged, start), residuals = List<F64>()
  loop {
    invariant residuals.size <= max(options.max_cycles, 0)
    decreases options.max_cycles - residuals.size

    balance = measure_guess(gauged, descent.field, paths)
    verdict = trial.judge(balance, cycles: residuals.size)
    if verdict is :drop_guess {
      field = descent.into_field()
      return :dropped(Dropped { field, residual: balance.residual }, residuals)
    }

    residuals.push(balance.residual)
    if verdict is :stop(outcome) {
      field = descent.into_field()
      return :kept(Attempt { outcome, gauge: gauged.gauge, field, residuals, is_guessed: true })
    }

    descent.step(gauged, edit hierarchy, balance)

    // A step from a guess can leave a level that dwarfs the field's range. The rounding of its mean
    // would stay behind, where no residual sees it, so that level is taken off exactly.
    if gauged.pin is some(pin) { descent.shift_to_zero_at(pin.node) }
    if gauged.is_insulated() { descent.shift_to_zero_mean() }
  }
}

// ### Words for claims

// Whether it has a field for the island, its last residual is that field's, and its outcome and
// cycles keep to the options.
spec fn is_truthful(tried: Attempt, gauged: Gauged, options: Options) -> Bool {
  tried.outcome is not :unsolvable
    and identical(tried.gauge, gauged.gauge)
    and tried.field.size == gauged.size()
    and identical(tried.residuals.last(), residual_of(gauged, tried.field, tried.is_guessed))
    and attempt.keeps_to(options, tried.outcome, tried.residuals)
}
