// Solving from a guess, on grids whose answers are known.
import multigrid {
  Fixed, Free, Grid, InvalidGrid, InvalidGuess, NotConverged, Options, Outcome, Position, Solution,
  Unsolvable, solve, solve_from, solve_partial, solve_partial_from,
}
import ../src/pictures { drawn }
import ./answers { cycles }
import ./leaky_grids { board }
import ./nearness { are_about, are_all_about }

fn bar() -> Grid {
  var grid = drawn(["...."])
  grid.left_right = :walls(:fixed(0.0), :fixed(8.0))
  grid
}

fn start_of(grid: Grid, guess: [F64?]) -> Solution {
  solve_partial_from(grid, guess, Options { max_cycles: 0 })
}

test "a guess that's right takes no cycle" {
  solved = solve_from(bar(), [1.0, 3.0, 5.0, 7.0])
  expect solved.field() == [1.0, 3.0, 5.0, 7.0] and solved.residuals() == [0.0]
  expect solved.flow_across(:left) == 2.0
}

test "a limit of 0 cycles measures the guess" {
  measured = start_of(bar(), [1.0, 3.0, 5.0, 7.5])
  expect measured.islands[0].outcome == :out_of_cycles
  expect measured.field() == [1.0, 3.0, 5.0, 7.5] and measured.residuals() == [2.0 / 3.0]
  expect measured.flow_across(:right) == -1.0
  expect solve_from(bar(), measured.field(), Options { max_cycles: 0 }) fails NotConverged { .. }
}

test "a guess that's off converges, and the first residual is its own" {
  solved = solve_from(bar(), [1.0, 3.0, 5.0, 7.5])
  expect are_about(solved.field(), [1.0, 3.0, 5.0, 7.0]) and solved.residuals()[0] == 2.0 / 3.0
}

// A long, poor conductor that leads nowhere, with a source in its last cell.
fn probe(far_source: F64) -> Grid {
  Grid.of(10_002, 1, (x, _) => match x {
    0 => :fixed(Fixed { value: 0.0 })
    1 => :free(Free { source: 1.0 })
    else => :free(Free { conductivity: 1e-4, source: if x == 10_001 { far_source } else { 0.0 } })
  })
}

test "a stale field doesn't pass once the source at the end of a probe is gone" {
  (stale, options) = (solve(probe(1e-4)).field(), Options { tolerance: 1e-3 })
  expect are_all_about(solve_from(probe(0.0), stale, options).field()[1..], 1.0, 0.01)

  measured = solve_partial_from(probe(0.0), stale, Options { ..options, max_cycles: 0 })
  expect measured.islands[0].outcome == :out_of_cycles
}

test "a faint slope along a dead end is removed, and a guess without one takes no cycle" {
  var wire = drawn(["+" + ".".repeat(999)])
  wire.left_right = :walls(:fixed(0.0), :insulated)
  sloping = List.filled_by(1000, x => some(0.5 + 2e-9 * (F64(x) + 0.5)))
  expect are_all_about(solve_from(wire, sloping).field(), 0.5, 5e-8)
  expect cycles(solve_from(wire, List.filled<F64?>(1000, 0.5))) == 0
}

test "a missing entry starts at the mean of the others" {
  expect start_of(bar(), [1.0, none, 4.0, 7.0]).field() == [1.0, 4.0, 4.0, 7.0]
}

test "a guess with no numbers is the same as no guess" {
  (guessed, usual) = (solve_from(bar(), [none, none, none, none]), solve(bar()))
  expect guessed.field() == usual.field() and guessed.residuals() == usual.residuals()
}

test "the mean leaves out inactive cells and other islands" {
  start = start_of(drawn(["0...#9..#7."]), [
    none,
    1.0,
    none,
    3.0,
    500.0,
    9.0,
    11.0,
    none,
    none,
    none,
    none,
  ])
  expect start.field() == [0.0, 1.0, 2.0, 3.0, none, 9.0, 11.0, 10.0, none, 7.0, 7.0]
}

test "a fixed neighbor keeps its value, and its entry counts once toward the mean" {
  expect start_of(drawn(["0.", ".."]), [9.0, 1.0, 2.0, none]).field() == [0.0, 1.0, 2.0, 4.0]
}

test "an insulated island is shifted to a mean of 0 from the start" {
  solved = solve_from(drawn(["+.-"]), [11.0, 10.0, 9.0])
  expect cycles(solved) == 0 and solved.field() == [1.0, 0.0, -1.0]
}

test "nothing is left of an insulated island's level, however high it's guessed" {
  size = each(1..8)
  solved = solve_from(
    Grid.filled(size, 1, :free(Free {})),
    List.filled<F64?>(size, each(0.1, 1e300, F64.max_value())),
  )
  expect cycles(solved) == 0 and solved.field().all(value => value == 0.0)
}

test "a guess gives an unsolvable island no field" {
  expect start_of(drawn(["+."]), [1.0, 2.0]).field() == [none, none]
  expect solve_from(drawn(["+."]), [1.0, 2.0]) fails Unsolvable { .. }
}

test "a board that starts from its own field takes at most 3 cycles" {
  expect cycles(solve_from(board(0.02), solve(board(0.02)).field())) <= 3
}

test "a board whose heater is trimmed takes fewer cycles from its last field" {
  solved = solve_from(board(0.0202), solve(board(0.02)).field())
  expect cycles(solved) < cycles(solve(board(0.0202)))
  expect solved.value(50, 50)?.to_fixed(4) == "55.6524"
}

test "a board that can't reach its tolerance keeps its finished field, whatever the limit" {
  set_time_limit(120s)
  (grid, last) = (board(0.0202), solve(board(0.02)).field())
  for max_cycles in 10..=100 {
    solved = solve_partial_from(grid, last, Options { tolerance: 0.0, max_cycles })
    expect solved.value(50, 50)?.to_fixed(4) == "55.6524"
    if max_cycles >= 56 { expect solved.residuals()[max_cycles] < 1e-20 }
  }
}

test "a board whose heater is turned off settles at the ambient value" {
  solved = solve_from(board(0.0), solve(board(0.02)).field())
  expect solved.field().all(value => value == 25.0) and cycles(solved) == 1
}

const absurd: List<F64?> = [1e308, -1e308, 1e308, -1e308]

test "a guess whose flows overflow is dropped, at the cost of one cycle" {
  solved = solve_from(bar(), absurd)
  expect are_about(solved.field(), [1.0, 3.0, 5.0, 7.0])
  expect solved.residuals()[0].is_nan() and solved.residuals()[1..] == solve(bar()).residuals()
}

test "with a limit of 0 cycles, even such a guess is the field" {
  measured = start_of(bar(), absurd)
  expect measured.islands[0].outcome == :out_of_cycles and measured.field() == absurd
}

test "the cycles before and after a guess is dropped share one limit" {
  needed = 1 + cycles(solve(bar()))
  limit = each(0..=needed)
  solved = solve_partial_from(bar(), absurd, Options { max_cycles: limit })
  expect cycles(solved) == limit
  expect solved.islands[0].outcome == if limit == needed { :converged } else { :out_of_cycles }
}

test "a guess that's far too large or too small for the problem costs one cycle" {
  (grid, scale) = each((bar(), 1e200), (drawn(["0..."]), 5e-324))
  solved = solve_from(grid, [scale, -scale, 3.0 * scale, 0.0])
  expect solved.field() == solve(grid).field() and cycles(solved) == 1 + cycles(solve(grid))
}

test "a guess whose cycles stall is dropped" {
  // From this guess the residual stops at 1e-32, and without it the answer is exact.
  (grid, options) = (drawn(["9o-0"]), Options { tolerance: 0.0 })
  (solved, usual) = (solve_from(grid, [8.7, 3.1, 2.9, 3.8], options), solve(grid, options))
  expect solved.field() == usual.field() and cycles(solved) > 20 + cycles(usual)
  expect solved.residuals().last_items(usual.residuals().size) == usual.residuals()
}

test "a guess whose residual is 1 is dropped at the start only if the tolerance would pass it" {
  var grid = drawn([".+"])
  grid.left_right = :walls(:fixed(5.0), :insulated)
  (tolerance, outcome, value) = each((0.5, Outcome.out_of_cycles, 100.0), (1.0, :converged, 5.0))
  solved = solve_partial_from(grid, [100.0, 100.0], Options { tolerance, max_cycles: 0 })
  expect solved.islands[0].outcome == outcome and solved.islands[0].residuals == [1.0]
  expect solved.field() == [value, value]
}

test "a dropped field is given back until the later one has a lower residual" {
  var grid = drawn(["..."])
  grid.left_right = :walls(:fixed(0.0), :fixed(8.0))
  guess = List.filled<F64?>(3, 4.0)
  early = solve_partial_from(grid, guess, Options { tolerance: 0.0, max_cycles: 36 })
  expect are_about(early.field(), [4.0 / 3.0, 4.0, 20.0 / 3.0], 5e-13)

  late = solve_partial_from(grid, guess, Options { tolerance: 0.0, max_cycles: 100 })
  usual = solve_partial(grid, Options { tolerance: 0.0, max_cycles: 64 })
  expect late.residuals()[100] < early.residuals()[36]
  expect late.field() == usual.field() and late.residuals().last_items(65) == usual.residuals()
}

test "one island keeps its guess while another drops its own" {
  solved = solve_from(drawn(["0.8.2"]), [none, 4.0, none, 1e308, none])
  expect solved.field() == [0.0, 4.0, 8.0, 5.0, 2.0]

  (kept, dropped) = (solved.islands[0].residuals, solved.islands[1].residuals)
  expect kept == [0.0] and dropped[0].is_nan() and dropped[1..] == [1.0, 0.0]
}

test "an insulated island that converges in one long step still has a mean of 0" {
  solved = solve_from(drawn(["+-"]), [F64(2).powi(each(45..55)), 0.0])
  expect are_about(solved.field(), [0.5, -0.5])
}

test "a guess that can't be shifted to a mean of 0 isn't used" {
  (grid, most) = (drawn(["+.-"]), F64.max_value())
  expect start_of(grid, [most, -most, -most]).field() == [0.0, 0.0, 0.0]
  expect solve_from(grid, [most, -most, -most]).islands == solve(grid).islands
}

test "an island whose answer is out of range is still reported so" {
  var grid = drawn(["0."])
  grid.set(1, 0, :free(Free { source: 1e300, conductivity: 1e-300 }))
  solved = solve_partial_from(grid, [0.0, each(0.0, 1.0, 1e308)])
  expect solved.islands[0].outcome == :out_of_range and solved.field() == [0.0, none]
}

test "a guess of the wrong length is refused" {
  size = each(0, 3, 5)
  _ = solve_from(bar(), List.filled<F64?>(size, 1.0)) catch InvalidGuess(e) {
    expect e == :length(size, 4)
      and "{e}" == "the guess has a length of {size}, but the grid needs 4"
    return
  }

  expect false
}

test "a number that isn't finite is refused, in any kind of cell" {
  grid = each(bar(), drawn(["0.#."]), drawn(["..0."]))
  guess: List<F64?> = [1.0, 3.0, each(F64.nan(), F64.infinity(), -F64.infinity()), 7.0]
  expect solve_from(grid, guess) fails InvalidGuess.not_finite(Position { x: 2, y: 0 })
  expect solve_partial_from(grid, guess) fails InvalidGuess.not_finite(Position { x: 2, y: 0 })
  expect "{InvalidGuess.not_finite(Position { x: 2, y: 0 })}" == "the guess at (2, 0) isn't finite"
}

test "a guess's length is checked first, then its entries in reading order, and then the grid" {
  var grid = drawn(["..", ".."])
  grid.set(0, 0, :free(Free { conductivity: -1.0 }))
  nan = F64.nan()
  (first, second) = (Position { x: 0, y: 0 }, Position { x: 1, y: 0 })
  expect solve_from(grid, [nan, nan, nan]) fails InvalidGuess.length(3, 4)
  expect solve_from(grid, [0.0, nan, nan, 0.0]) fails InvalidGuess.not_finite(second)
  expect solve_from(grid, [0.0, 0.0, 0.0, 0.0]) fails InvalidGrid.conductivity(first)
}
