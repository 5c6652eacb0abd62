// Numbers of any size: a high level, other units, tiny numbers, and those that are out of range.
import multigrid {
  Fixed, Free, Grid, NotConverged, Options, Side, Unsolvable, solve, solve_from, solve_partial,
}
import random
import ../src/pictures { drawn }
import ./comparison { errors_on, flows_follow_values }
import ./leaky_grids { stepped }
import ./nearness { are_all_about, is_about }
import ./plain { solve_plainly }
import ./samples { changed, random_grid }

const tolerance = Options {}.tolerance

fn held_cell(free: Free) -> Grid {
  var grid = Grid.filled(1, 1, :free(free))
  grid.left_right = :walls(:fixed(25.0), :insulated)
  grid
}

// ### Levels and units

test "a constant that's added to every value costs neither convergence nor a flow" (seed: u32) {
  var rng = random.new(seed)
  level = each(300.0, -1e-40, 1e100)

  // The values differ in the level's last digits, or else only by what faint sources add.
  last_digit = F64(1).ldexp(level.frexp().1 - 53)
  (step, strength) = each((last_digit, 0.0), (last_digit, last_digit), (0.0, 1e-30 * last_digit))
  near_zero = changed(
    random_grid(edit rng, 12, 14.0, is_cooled: true),
    value: was => (2.0 * was).round() * step,
    source: was => was * strength,
  )

  solved = solve_partial(changed(near_zero, value: was => was + level))
  expected = solve_plainly(near_zero)
  for number, island in solved.islands {
    if expected.islands[number].is_insulated { continue }
    expect island.outcome == :converged and flows_follow_values(island.cells, solved)
    expect errors_on(island.cells, solved, expected).flow <= 1.01 * tolerance
  }
}

test "a change of units changes no residual" (seed: u32) {
  var rng = random.new(seed)
  grid = random_grid(edit rng, 12, 3.0, is_cooled: each(false, true))
  scale = F64(1).ldexp(each(-600, 600))
  scaled = changed(grid, conductance: was => was * scale, source: was => was * scale)
  expect solve_partial(scaled).residuals() == solve_partial(grid).residuals()
}

test "in any units at all, an island gets the same answer or is out of range" (seed: u32) {
  var rng = random.new(seed)
  var grid = Grid.of(rng.between(1, 5), rng.between(1, 5), (_, _) => :free(Free {
    conductivity: F64(rng.between(1, 7)),
    source: F64(rng.between(1, 7)),
  }))

  grid.left_right = :walls(:fixed(0.0), :insulated)

  // These powers of two keep every number exact.
  stiffer = each(rng.between(-1074, 1021), rng.between(1015, 1021))
  stronger = rng.between(-1074, 1021)
  scaled = solve_partial(
    changed(grid, conductance: was => was.ldexp(stiffer), source: was => was.ldexp(stronger))
  )
  if scaled.islands[0].outcome is :out_of_range {
    expect [stiffer, stronger, stronger - stiffer].any(power => power.abs() > 1000)
    expect stiffer.abs() > 900 or max(stronger, stronger - stiffer) > 1000
    return
  }

  expect scaled.islands[0].outcome == :converged
  for index, expected in solve_plainly(grid).field() {
    found = scaled.field()[index] else panic("it converged")
    value = (expected else panic("it's solvable")).ldexp(stronger - stiffer)
    expect found.is_near(value, max(1e-6 * value, 5e-324))
  }
}

// ### Tiny numbers

test "however tiny the sources, inflows and values, the answer just shrinks with them" (seed: u32) {
  var rng = random.new(seed)
  power = each(-1074, rng.between(-1074, -950), rng.between(-950, 0))

  // Whole numbers shrink without rounding.
  grid = changed(
    random_grid(edit rng, 8, 12.0, is_cooled: each(false, true)),
    value: was => (2.0 * was).round(),
  )

  usual = solve_partial(grid)
  tiny =
    solve_partial(changed(grid, value: was => was.ldexp(power), source: was => was.ldexp(power)))
  for number, island in usual.islands {
    expect tiny.islands[number].outcome == island.outcome
    for at in island.cells {
      value = usual.value(at.x, at.y) else continue
      expect tiny.value(at.x, at.y) is some(found) and is_shrunk(found, value, power)
      for side in Side.all {
        expect is_shrunk(tiny.flow(at.x, at.y, side), usual.flow(at.x, at.y, side), power)
      }
    }
  }
}

// The two may be rounded differently in their last digit.
fn is_shrunk(found: F64, usual: F64, power: Int) -> Bool {
  found.is_near(usual.ldexp(power), max(F64.epsilon() * found.abs(), 5e-324))
}

test "the tiles under the far tail of a heat spot are at their outline's value" {
  var tiles = Grid.of(200, 200, (x, y) => {
    if x % 10 == 9 or y % 10 == 9 { return :inactive }
    :free(Free { source: (-F64((x - 104).pow(2) + (y - 104).pow(2)) / 18.0).exp() })
  })

  tiles.outline = :fixed(25.0)
  solved = solve(tiles)
  expect solved.islands.size == 400 and solved.value(24, 14) == 25.0
  expect solved.value(104, 104)?.to_fixed(4) == "29.4799"
}

test "a vanishing source converges, and still leaves through the wall" {
  solved = solve(held_cell(Free { source: 1e-310 }))
  expect solved.value(0, 0) == 25.0 and solved.flow_across(:left) == 1e-310
}

test "a fixed cell takes the flows of two islands that are scaled differently" {
  var grid = Grid.of(3, 1, (x, _) => :free(Free { source: [1e-310, 0.0, 1e-20][x] }))
  grid.set(1, 0, :fixed(Fixed { value: 25.0 }))
  solved = solve(grid)
  expect solved.field() == [25.0, 25.0, 25.0]
  expect solved.flow(1, 0, :left) == -1e-310 and solved.flow(1, 0, :right) == -1e-20
}

test "a plate cools all the way to 0" {
  var plate = Grid.filled(10, 10, :free(Free {}))
  plate.left_right = :walls(:fixed(0.0), :fixed(0.0))
  solved = stepped(plate, List.filled<F64?>(100, 100.0), 0.01, 400, is_guessed: each(false, true))
  expect are_all_about(solved.field(), 0.0, 1e-270)
}

test "a vanishing source converges beside a source and an inflow that cancel" {
  large = each(1.0, 1e200)
  var grid = Grid.of(2, 1, (x, _) => :free(Free { source: [1e-310, large][x] }))
  grid.left_right = :walls(:fixed(0.0), :inflow(-large))
  expect solve(grid).flow_across(:left).is_near(1e-310, 1e-317)
}

test "vanishing sources still have to balance on an insulated island" {
  grid = Grid.of(2, 1, (x, _) => :free(Free { source: [1e-323, -5e-324][x] }))
  expect solve(grid) fails Unsolvable { .. }
}

test "a guess that dwarfs a vanishing source doesn't cost the answer" {
  solved = solve_from(held_cell(Free { source: 1e-310 }), [each(25.0, 26.0, 1e30, -1e308)])
  expect solved.value(0, 0) == 25.0 and solved.flow_across(:left) == 1e-310
}

// ### Out of range

test "a source that overflows is still out of range" {
  solved = solve_partial(held_cell(Free { source: 1e308, conductivity: 1e-10 }))
  expect solved.islands[0].outcome == :out_of_range
}

test "an island that's out of range gets no values" {
  var grid = drawn(["0."])
  grid.set(1, 0, :free(Free { source: 1e300, conductivity: 1e-300 }))
  expect solve(grid) fails NotConverged { .. }
  expect solve_partial(grid).field() == [0.0, none]
}

test "an island is out of range if the flows through just its poorest conductor vanish" {
  // The middle cell belongs at 5e-30, and was once called converged at a tenth of that.
  var grid = drawn(["0.0", "#.#", "#0#"])
  grid.set(2, 0, :fixed(Fixed { value: 2e-30 }))
  grid.set(1, 2, :fixed(Fixed { value: 9e-30 }))
  grid.set(1, 1, :free(Free { conductivity: 1e-270 }))
  expect is_about(solve(grid).value(1, 1), 5e-30, 1e-37)

  grid.set(1, 1, :free(Free { conductivity: 1e-300 }))
  expect solve_partial(grid).islands[0].outcome == :out_of_range
}

test "an island that no number of cycles could bring into range isn't said to need more" {
  // The values are too small, or each cell's conductances add up to too much.
  (conductivity, source) = each((1e300, 1e-300), (5e307, 1e300))
  var grid = Grid.filled(4, 4, :free(Free { conductivity, source }))
  grid.left_right = :walls(:fixed(0.0), :insulated)
  expect solve_partial(grid).islands[0].outcome == :out_of_range
}
