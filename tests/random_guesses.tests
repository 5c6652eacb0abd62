// Harm that a guess must never do, on random grids.
import multigrid {
  Cell, Fixed, Free, Grid, Options, solve, solve_from, solve_partial, solve_partial_from,
}
import random { Rng }
import ./comparison { errors_on, has_true_residual }
import ./plain { solve_plainly }
import ./samples { Flaw, changed, flawed, random_grid }

test "no guess costs the answer" (seed: u32) {
  var rng = random.new(seed)
  grid = random_grid(edit rng, each(3, 12), 20.0 * rng.float(), is_cooled: each(false, true))
  (usual, expected) = (solve_partial(grid), solve_plainly(grid))
  for flaw in Flaw.all {
    decades = if rng.chance(0.7) { 40.0 } else { 616.0 }
    solved = solve_partial_from(grid, flawed(usual.field(), flaw, decades, edit rng))
    for number, island in usual.islands {
      if island.outcome is :out_of_cycles { continue }

      expect solved.islands[number].outcome == island.outcome
      if island.outcome is :converged {
        expect errors_on(island.cells, solved, expected).are_within(Options {}.tolerance)
      }
    }
  }
}

type Shape = wire | ring | corridor | comb | sponge

// Most of it conducts poorly, and lies far from the cells where nearly everything flows.
fn sprawling(shape: Shape, edit rng: Rng) -> Grid {
  poor = F64(10).pow(-8.0 * rng.float())
  (width, height) = if shape is :wire | :ring { (400, 1) } else { (60, 9) }
  var grid = Grid.of(width, height, (x, y) => {
    is_missing = match shape {
      :wire | :ring => false
      :corridor => y % 2 == 1 and x != if y % 4 == 1 { width - 1 } else { 0 }
      :comb => y % 2 == 1 and x != 2
      :sponge => rng.chance(0.2)
    }

    if is_missing { :inactive } else { :free(Free { conductivity: poor * (0.5 + rng.float()) }) }
  })

  // With the sink it's insulated.
  grid.set(
    0,
    0,
    if rng.chance(0.5) {
      :fixed(Fixed { value: 20.0 * rng.normal() })
    } else {
      :free(Free { source: -1.0 })
    },
  )
  grid.set(1, 0, :free(Free { source: 1.0 }))
  if shape is :ring { grid.left_right = :wraparound }
  grid
}

test "a guess that converges is within ten times the tolerance, on any shape" (seed: u32) {
  var rng = random.new(seed)
  grid = sprawling(each(Shape.all), edit rng)
  expected = solve_plainly(grid)
  for tolerance in [1e-8, 1e-3, 0.3, 2.0] {
    // A residual is least likely to see a field that's right but for one faint source.
    (x, y) = (rng.between(2, grid.width - 1), rng.below(grid.height))
    :free(free) = grid.get(x, y) else continue
    source = free.conductivity * tolerance * F64(10).pow(4.0 * rng.float() - 3.0)
    var earlier = copy grid
    earlier.set(x, y, :free(Free { ..free, source }))
    stale = solve(earlier, Options { tolerance: 1e-12, balance_tolerance: 1.0 }).field()

    solved = solve_from(grid, stale, Options { tolerance })
    for island in solved.islands {
      expect errors_on(island.cells, solved, expected).value <= 10.0 * tolerance
    }
  }
}

// Whether cycles ever get there depends on the last bits of where they start.
test "a residual of 0 that's reached without a guess is reached with one" (seed: u32) {
  var rng = random.new(seed)
  grid = random_grid(edit rng, 4, each(0.0, 20.0))
  usual = solve_partial(grid, Options { tolerance: 0.0 })
  guess = flawed(usual.field(), :noisy, 20.0, edit rng)
  solved = solve_partial_from(grid, guess, Options { tolerance: 0.0, max_cycles: 2000 })
  for number, island in usual.islands {
    if island.outcome is :converged { expect solved.islands[number].outcome == :converged }
  }
}

test "once a field is finished, no higher limit on cycles loses it" (seed: u32) {
  var rng = random.new(seed)
  grid = random_grid(edit rng, 5, 6.0, is_cooled: each(false, true))
  expected = solve_plainly(grid)
  guess = flawed(expected.field(), :noisy, 10.0, edit rng)
  var finished = Set<Int>()
  for max_cycles in 0..80 {
    solved = solve_partial_from(grid, guess, Options { tolerance: 0.0, max_cycles })
    for number, island in solved.islands {
      residual = island.residuals.last() else continue
      expect has_true_residual(island, solved, is_guessed: true)
      if residual < 1e-20 { finished.add(number) }
      if finished.has(number) {
        expect residual < 1e-15 and errors_on(island.cells, solved, expected).are_within(1e-12)
      }
    }
  }
}

test "an insulated island with no sources ends at 0 from any guess" (seed: u32) {
  var rng = random.new(seed)
  grid = Grid.filled(each(2..8), 1, :free(Free {}))
  zeros = solve(grid).field()
  for flaw in Flaw.all {
    expect solve_from(grid, flawed(zeros, flaw, 600.0, edit rng)).field() == zeros
  }
}

test "no guess at all causes a panic, or a value that isn't finite" (
  cells: [Cell; 4],
  guess: [F64?; 4],
) {
  grid = changed(Grid.of(2, 2, (x, y) => cells[2 * y + x]), conductance: was => was.abs())
  options = Options { max_cycles: each(0, 1, 200) }
  solved = solve_partial_from(grid, guess, options) catch _ { return }
  expect solved.field().all(value => value?.is_finite() else true)
}
