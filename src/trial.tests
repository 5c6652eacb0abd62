fn balance(total: F64, residual: F64) -> Balance { Balance { imbalances: [], total, residual } }

test "a guess is dropped after 20 cycles in a row that halve nothing" {
  var trial = Trial(balance(1.0, 1.0), 1e-8)
  expect trial.keeps_guess(balance(1.0, 1.0))
  for _ in 0..19 { expect trial.keeps_guess(balance(0.6, 0.6)) }
  expect not trial.keeps_guess(balance(0.6, 0.6))
}

test "slow progress in either measure keeps a guess" {
  is_in_total = each(false, true)
  var trial = Trial(balance(1.0, 1.0), 1e-8)
  for cycle in 0..100 {
    falling = F64(0.9).powi(cycle)
    expect trial.keeps_guess(
      if is_in_total { balance(falling, 1.0) } else { balance(1.0, falling) }
    )
  }
}

test "a guess that swamps the problem is dropped at once, unless it has converged" {
  var trial = Trial(balance(1.0, 1.0), 1e-8)
  expect trial.keeps_guess(balance(1e15, 1.0))
  expect trial.keeps_guess(balance(1e16, 1e-8))
  expect not trial.keeps_guess(balance(1e16, 1.0))
}
