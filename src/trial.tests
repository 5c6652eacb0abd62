fn balance(total: F64, residual: F64) -> Balance { Balance { imbalances: [], total, residual } }

fn trial_at(tolerance: F64) -> Trial { Trial(balance(1.0, 1.0), Options { tolerance }) }

test "a guess is dropped after 20 cycles in a row that halve nothing" {
  var trial = trial_at(1e-8)
  expect trial.judge(balance(1.0, 1.0), 1) == :go_on
  for cycles in 2..=20 { expect trial.judge(balance(0.6, 0.6), cycles) == :go_on }
  expect trial.judge(balance(0.6, 0.6), 21) == :drop_guess
}

test "slow progress in either measure keeps a guess" {
  is_in_total = each(false, true)
  var trial = trial_at(1e-8)
  for cycle in 0..100 {
    falling = F64(0.9).powi(cycle)
    reached = if is_in_total { balance(falling, 1.0) } else { balance(1.0, falling) }
    expect trial.judge(reached, cycle + 1) == :go_on
  }
}

test "a guess that swamps the problem is dropped at once, unless it has converged" {
  var trial = trial_at(1e-8)
  expect trial.judge(balance(1e15, 1.0), 1) == :go_on
  expect trial.judge(balance(1e16, 1e-8), 2) == :stop(:converged)
  expect trial.judge(balance(1e16, 1.0), 3) == :drop_guess
}

test "a start whose residual is 1 gets a cycle, but never passes" {
  var tight = trial_at(1e-8), loose = trial_at(1.0)
  expect tight.judge(balance(1.0, 1.0), 0) == :go_on
  expect loose.judge(balance(1.0, 0.9), 0) == :stop(:converged)
  expect loose.judge(balance(1.0, 1.0), 0) == :drop_guess
}

test "a dropped field is given back only if its residual is the lower" {
  (residual, is_given_back) = each((0.25, true), (0.5, false), (1.0, false), (F64.nan(), false))
  later = Attempt { outcome: :out_of_cycles, field: [Wide { high: 1.0 }], residuals: [1.0, 0.5] }
  dropped = Dropped { field: [Wide { high: 2.0 }], residual }
  expect better_of(dropped, later)
    == if is_given_back {
      Attempt { ..later, field: dropped.field, residuals: [1.0, residual], is_guessed: true }
    } else {
      later
    }
}
