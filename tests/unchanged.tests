// Without a guess, what converged in earlier versions still does, in about as many cycles.
import multigrid { solve_partial }
import random
import ./samples { random_grid }

test "four hundred grids converge as they did before" {
  // These counts come from the last version that promised the same answers bit for bit.
  (is_cooled, converged_before, cycles_before) = each((false, 604, 1350), (true, 624, 1675))
  var rng = random.new(1), converged = 0, cycles = 0
  for round in 0..200 {
    for island in solve_partial(random_grid(edit rng, 12, F64(round % 20), is_cooled)).islands {
      if island.outcome is :unsolvable { continue }
      expect island.outcome == :converged
      converged += 1
      cycles += island.residuals.size - 1
    }
  }

  expect converged == converged_before and 100 * cycles <= 101 * cycles_before
}
