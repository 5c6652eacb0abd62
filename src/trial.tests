import ./network { Network }

fn balance(total: F64, residual: F64) -> Balance { Balance { imbalances: [], total, residual } }

fn trial_at(tolerance: F64) -> Trial { Trial(balance(1.0, 1.0), tolerance, Paths(Network([], []))) }

test "a guess is dropped after 20 cycles in a row that halve nothing" {
  var trial = trial_at(1e-8)
  expect trial.keeps_guess(balance(1.0, 1.0), 1)
  for cycles in 2..=20 { expect trial.keeps_guess(balance(0.6, 0.6), cycles) }
  expect not trial.keeps_guess(balance(0.6, 0.6), 21)
}

test "slow progress in either measure keeps a guess" {
  is_in_total = each(false, true)
  var trial = trial_at(1e-8)
  for cycle in 0..100 {
    falling = F64(0.9).powi(cycle)
    expect trial.keeps_guess(
      if is_in_total { balance(falling, 1.0) } else { balance(1.0, falling) },
      cycle + 1,
    )
  }
}

test "a guess that swamps the problem is dropped at once, unless it has converged" {
  var trial = trial_at(1e-8)
  expect trial.keeps_guess(balance(1e15, 1.0), 1)
  expect trial.keeps_guess(balance(1e16, 1e-8), 2)
  expect not trial.keeps_guess(balance(1e16, 1.0), 3)
}

test "a start whose residual is 1 gets a cycle, but never passes" {
  var tight = trial_at(1e-8), loose = trial_at(1.0)
  expect tight.keeps_guess(balance(1.0, 1.0), 0)
  expect loose.keeps_guess(balance(1.0, 0.9), 0) and not loose.keeps_guess(balance(1.0, 1.0), 0)
}
