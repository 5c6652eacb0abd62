// Watches the cycles from a guess, to tell when they won't reach the answer.
import ./paths { Paths }
import ./residual { Balance }

// How many cycles in a row may make no progress. Those that converge can pause for several.
const patience = 20

pub type Trial {
  pub readonly paths: Paths,  // For measuring the field.
  tolerance: F64,
  usual_total: F64,  // The total imbalance at the start that's used without a guess.
  // The total imbalance and the residual, each as of when it last halved.
  total: F64 = F64.infinity(),
  residual: F64 = F64.infinity(),
  idle_cycles: Int = 0,
}

pub fn Trial.new(usual: Balance, tolerance: F64, take paths: Paths) -> Trial {
  Trial { paths, tolerance, usual_total: usual.total }
}

// Takes the balance at the start and after each cycle, and returns whether to keep the guess.
pub fn Trial.keeps_guess(edit self, balance: Balance, cycles: Int) -> Bool {
  // A residual stops at 1, however far off the field is. So that's no use even if it would pass.
  if balance.residual <= @tolerance { return balance.residual < 1.0 }
  if cycles == 0 { return true }
  if balance.residual.is_nan() { return false }

  // The whole problem is below the last digit of the guess's error. That's always so if the answer
  // is level: the error is then all that flows, so the residual stays up however small it gets.
  if @usual_total / F64.epsilon() < balance.total { return false }

  // The residual can stay near 1 while a distant field closes in, and the total doesn't see poor
  // conductors. So either one counts as progress. Neither can halve forever.
  @idle_cycles += 1
  if balance.total < 0.5 * @total {
    @total = balance.total
    @idle_cycles = 0
  }

  if balance.residual < 0.5 * @residual {
    @residual = balance.residual
    @idle_cycles = 0
  }

  @idle_cycles < patience
}
