// Grids that leak from every cell, and steps through time that are made of those.
import multigrid { Exchange, Free, Grid, Solution, solve, solve_from }

// Gives every cell a leak, to the ambient value for its index.
pub fn leaking(take grid: Grid, coefficient: F64, ambient_at: fn(Int) -> F64?) -> Grid {
  for index in 0..grid.cells.size {
    ambient = ambient_at(index) else continue
    grid.set_leak(index % grid.width, index / grid.width, Exchange { coefficient, ambient })
  }

  grid
}

// A circuit board in air at 25 degrees. Each of its chip's hundred cells has this source.
pub fn board(source: F64) -> Grid {
  bare = Grid.of(100, 100, (x, y) => :free(Free {
    conductivity: 0.03,
    source: if 45 <= x <= 54 and 45 <= y <= 54 { source } else { 0.0 },
  }))

  leaking(bare, 0.00002, _ => 25.0)
}

// Each step leaks to the last one's field. It fails unless they all converge.
pub fn stepped(
  grid: Grid,
  start: [F64?],
  coefficient: F64,
  steps: Int,
  is_guessed: Bool,
) -> Solution {
  var solved = step(grid, start, coefficient, is_guessed)
  for _ in 1..steps { solved = step(grid, solved.field(), coefficient, is_guessed) }
  solved
}

fn step(grid: Grid, last: [F64?], coefficient: F64, is_guessed: Bool) -> Solution {
  next = leaking(grid, coefficient, index => last[index])
  if is_guessed { solve_from(next, last) } else { solve(next) }
}
