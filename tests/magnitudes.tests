// Only the differences between values matter to an answer, however small they are.
import multigrid { Options, Side, solve_partial }
import random
import ./comparison { errors_on, flows_follow_values }
import ./plain { solve_plainly }
import ./samples { changed, random_grid }

const tolerance = Options {}.tolerance

test "a constant that's added to every value costs neither convergence nor a flow" (seed: u32) {
  var rng = random.new(seed)
  level = each(300.0, -1e-40, 1e100)

  // The values differ in the level's last digits, or else only by what faint sources add.
  last_digit = F64(1).ldexp(level.frexp().1 - 53)
  (step, strength) = each((last_digit, 0.0), (last_digit, last_digit), (0.0, 1e-30 * last_digit))
  near_zero = changed(
    random_grid(edit rng, 12, 14.0, is_cooled: true),
    value: was => (2.0 * was).round() * step,
    source: was => was * strength,
  )

  solved = solve_partial(changed(near_zero, value: was => was + level))
  expected = solve_plainly(near_zero)
  for number, island in solved.islands {
    if expected.islands[number].is_insulated { continue }
    expect island.outcome == :converged and flows_follow_values(island.cells, solved)
    expect errors_on(island.cells, solved, expected).flow <= 1.01 * tolerance
  }
}

test "however tiny the sources, inflows and values, the answer just shrinks with them" (seed: u32) {
  var rng = random.new(seed)
  power = each(-1074, rng.between(-1074, -950), rng.between(-950, 0))

  // Whole numbers shrink without rounding.
  grid = changed(
    random_grid(edit rng, 8, 12.0, is_cooled: each(false, true)),
    value: was => (2.0 * was).round(),
  )

  usual = solve_partial(grid)
  tiny =
    solve_partial(changed(grid, value: was => was.ldexp(power), source: was => was.ldexp(power)))
  for number, island in usual.islands {
    expect tiny.islands[number].outcome == island.outcome
    for at in island.cells {
      value = usual.value(at.x, at.y) else continue
      expect tiny.value(at.x, at.y) is some(found) and is_shrunk(found, value, power)
      for side in Side.all {
        expect is_shrunk(tiny.flow(at.x, at.y, side), usual.flow(at.x, at.y, side), power)
      }
    }
  }
}

// The two may be rounded differently in their last digit.
fn is_shrunk(found: F64, usual: F64, power: Int) -> Bool {
  found.is_near(usual.ldexp(power), max(F64.epsilon() * found.abs(), 5e-324))
}
