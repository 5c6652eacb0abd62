// The rules for a guess: where it starts, when its cycles stop, when it's dropped for the usual
// start, and when a dropped field is given back.
import ./attempt { Attempt, Options, Outcome }
import ./gauged { Gauged }
import ./residual { Balance }
import ./wide { Wide }

// How many cycles in a row may make no progress. Those that converge can pause for several.
const patience = 20

// The guess as readings. Returns none if scaling it, or shifting it to a mean of 0, overflows.
pub fn guessed_start(gauged: Gauged, guess: [F64]) -> List<Wide>? {
  require guess.size == gauged.size(), guess.size > 0

  var start = guess.map(value => gauged.gauge.reading_of(value))
  if gauged.is_insulated() {
    mean = wide.mean(guess).times(gauged.gauge.scale)
    for edit reading in start { reading = reading.minus(mean) }
  }

  if start.all(reading => reading.high.is_finite()) { start } else { none }
}

// Watches the cycles from a guess.
pub type Trial {
  options: Options,
  usual_total: F64,  // The total imbalance at the start that's used without a guess.
  // The total imbalance and the residual, each as of when it last halved.
  total: F64 = F64.infinity(),
  residual: F64 = F64.infinity(),
  idle_cycles: Int = 0,
}

pub fn Trial.new(usual: Balance, options: Options) -> Trial {
  Trial { options, usual_total: usual.total }
}

pub type Verdict = go_on | stop(Outcome) | drop_guess

// Takes the balance at the start and after each cycle.
pub fn Trial.judge(edit self, balance: Balance, cycles: Int) -> Verdict {
  if balance.residual <= @options.tolerance {
    return if is_meaningful(balance.residual) { :stop(:converged) } else { :drop_guess }
  }

  // Any other start gets a cycle. With a limit of 0, that lets the caller measure any field.
  if cycles > 0 {
    @note_progress(balance)
    if @is_hopeless(balance) { return :drop_guess }
  }

  if cycles >= @options.max_cycles { :stop(:out_of_cycles) } else { :go_on }
}

// A residual stops at 1, however far off its field is. So only a lower one can vouch for a guess,
// whatever the tolerance.
fn is_meaningful(residual: F64) -> Bool { residual < 1.0 }

// The residual can stay near 1 while a distant field closes in, and the total doesn't see poor
// conductors. So either one counts as progress. Neither can halve forever.
fn Trial.note_progress(edit self, balance: Balance) {
  @idle_cycles += 1
  if balance.total < 0.5 * @total {
    @total = balance.total
    @idle_cycles = 0
  }

  if balance.residual < 0.5 * @residual {
    @residual = balance.residual
    @idle_cycles = 0
  }
}

fn Trial.is_hopeless(self, balance: Balance) -> Bool {
  // A guess can be out of range where the answer isn't.
  is_out_of_range = balance.residual.is_nan()

  // The whole problem is below the last digit of the guess's error. That's always so if the answer
  // is level: the error is then all that flows, so the residual stays up however small it gets.
  swamps_problem = @usual_total / F64.epsilon() < balance.total
  is_out_of_range or swamps_problem or @idle_cycles >= patience
}

// The field that the cycles from a guess had reached when it was dropped.
pub data Dropped { field: List<Wide>, residual: F64 }

// The later attempt is the one from the usual start. A guess may have stalled at a very good field,
// so that's given back if the later cycles ran out before they could match it.
pub fn better_of(take dropped: Dropped, take later: Attempt) -> Attempt {
  last = later.residuals.size - 1
  is_closer = is_meaningful(dropped.residual) and dropped.residual < later.residuals[last]
  if later.outcome is :out_of_cycles and is_closer {
    later.field = dropped.field
    later.residuals[last] = dropped.residual
    later.is_guessed = true
  }

  later
}
