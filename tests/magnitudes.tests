// Only the differences between values matter to an answer, however small they are.
import multigrid { Options, solve_partial }
import random
import ./comparison { errors_on, flows_follow_values }
import ./plain { solve_plainly }
import ./samples { driven, random_grid }

const tolerance = Options {}.tolerance

test "a constant that's added to every value costs neither convergence nor a flow" (seed: u32) {
  var rng = random.new(seed)
  level = each(300.0, -1e-40, 1e100)

  // The values differ in the level's last digits, or else only by what faint sources add.
  last_digit = F64(1).ldexp(level.frexp().1 - 53)
  (step, strength) = each((last_digit, 0.0), (last_digit, last_digit), (0.0, 1e-30 * last_digit))
  near_zero = driven(
    random_grid(edit rng, 12, 14.0, is_cooled: true),
    value => (2.0 * value).round() * step,
    source => source * strength,
  )

  solved = solve_partial(driven(near_zero, value => value + level, source => source))
  expected = solve_plainly(near_zero)
  for number, island in solved.islands {
    if expected.islands[number].is_insulated { continue }
    expect island.outcome == :converged and flows_follow_values(island.cells, solved)
    expect errors_on(island.cells, solved, expected).flow <= 1.01 * tolerance
  }
}
