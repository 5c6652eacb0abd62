// Steps a grid through time, for the tests and the scripts.
import multigrid { Exchange, Grid, Solution, solve, solve_from }

// Gives every cell a leak to its own entry of the field.
pub fn leaking_to(take grid: Grid, field: [F64?], coefficient: F64) -> Grid {
  for index, entry in field {
    ambient = entry else continue
    grid.set_leak(index % grid.width, index / grid.width, Exchange { coefficient, ambient })
  }

  grid
}

// Each step leaks to the last one's field. It fails unless they all converge.
pub fn stepped(
  grid: Grid,
  start: [F64?],
  coefficient: F64,
  steps: Int,
  is_guessed: Bool,
) -> Solution {
  var solved = step(grid, start, coefficient, is_guessed)
  for _ in 1..steps { solved = step(grid, solved.field(), coefficient, is_guessed) }
  solved
}

fn step(grid: Grid, last: [F64?], coefficient: F64, is_guessed: Bool) -> Solution {
  leaking = leaking_to(grid, last, coefficient)
  if is_guessed { solve_from(leaking, last) } else { solve(leaking) }
}
