// Without a guess, a fixed set of grids keeps converging in about as many cycles.
import multigrid { solve_partial }
import random
import ./samples { random_grid }

test "four hundred grids converge in at most 1% more cycles than were recorded" {
  // How many of their islands are solvable, and how many cycles those take in all.
  (is_cooled, solvable, recorded) = each((false, 604, 1350), (true, 624, 1675))
  var rng = random.new(1), converged = 0, cycles = 0
  for round in 0..200 {
    for island in solve_partial(random_grid(edit rng, 12, F64(round % 20), is_cooled)).islands {
      if island.outcome is :unsolvable { continue }
      expect island.outcome == :converged
      converged += 1
      cycles += island.residuals.size - 1
    }
  }

  expect converged == solvable and 100 * cycles <= 101 * recorded
}
