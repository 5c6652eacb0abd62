import ../tests/nearness { are_about }
import ./gauge { Value }
import ./grid { Fixed, Free, Grid }
import ./pictures { drawn, first_island }

fn Attempt.values(self) -> List<Wide> {
  @field.map(reading => Value { gauge: @gauge, reading }.wide())
}

fn converges_to(attempt: Attempt, expected: [F64?]) -> Bool {
  attempt.outcome == :converged
    and are_about(attempt.values().map(value => some(value.high)), expected, 1e-7)
}

fn row_of_sources(sources: [F64]) -> Equations {
  first_island(Grid.of(sources.size, 1, (x, _) => :free(Free { source: sources[x] })))
}

test "a bar between two fixed cells is a straight line" {
  attempt = solve(first_island(drawn(["0.....6"])), Options {})
  expect converges_to(attempt, [1.0, 2.0, 3.0, 4.0, 5.0])
}

test "an island with one level all around it is exact at once" {
  attempt = solve(first_island(drawn(["7..", "..7"])), Options {})
  expect attempt.residuals == [0.0] and attempt.values().all(value => value == Wide { high: 7.0 })
}

test "an insulated island that balances has a mean of 0" {
  expect converges_to(solve(first_island(drawn(["+..-"])), Options {}), [1.5, 0.5, -0.5, -1.5])
  expect converges_to(solve(first_island(drawn(["."])), Options {}), [0.0])
}

test "an insulated island that doesn't balance is unsolvable, however loose the tolerance" {
  sources: List<F64> = each([1.0], [1.0, -2.0], [1e-300, 0.0], [1.0, 1e-11, -1.0])
  attempt = solve(row_of_sources(sources), Options { tolerance: 10.0 })
  expect attempt == Attempt { outcome: :unsolvable, field: [], residuals: [] }
}

test "rounding in the sources is forgiven, unless the caller says not to" {
  equations = row_of_sources([0.1, 0.2, -0.3])
  expect solve(equations, Options {}).outcome == :converged
  expect solve(equations, Options { balance_tolerance: 0.0 }).outcome == :unsolvable
}

test "a remainder that's allowed is shared out by the sources' sizes" {
  attempt = solve(row_of_sources([3.0, 0.0, -1.0]), Options { balance_tolerance: 0.5 })
  expect converges_to(attempt, [1.5, 0.0, -1.5])
}

test "the cycles stop at the first residual that's small enough, or at their limit" {
  equations = first_island(drawn(["0.......", "..#..+..", "..#.....", ".......9"]))
  full = solve(equations, Options {}).residuals
  expect full.size > 4 and full.find_where(residual => residual <= 1e-8) == full.size - 1

  limit = each(0..full.size)
  cut = solve(equations, Options { max_cycles: limit })
  expect cut.residuals == full[..limit + 1]
  expect cut.outcome == if limit == full.size - 1 { :converged } else { :out_of_cycles }
}

test "cycles that can't reach their tolerance don't spoil the field" {
  rows = each(["0...+.", ".#....", "..-..9"], ["+...+.", ".#....", "..-..-"])
  attempt = solve(first_island(drawn(rows)), Options { tolerance: 0.0 })
  expect attempt.residuals[attempt.residuals.size - 1] < 1e-14
}

test "a step that leaves no flow at the fixed cells isn't taken for an underflow" {
  expect converges_to(solve(first_island(drawn(["o.9", ".##", "0##"])), Options {}), [
    4.5, 9.0, 0.0,
  ])
}

test "the rounding of large flows doesn't keep small ones from settling" {
  rows = each(["7..19", "oo7#.", "..o.0"], ["#0o..", "0.oo.", "01###"], ["1..7o", "#oo#9", "#..o."])
  expect solve(first_island(drawn(rows)), Options {}).outcome == :converged
}

test "a field that's too large for floats is reported" {
  var grid = drawn(["0."])
  grid.set(1, 0, :free(Free { source: 1e300, conductivity: 1e-300 }))
  expect solve(first_island(grid), Options {}).outcome == :out_of_range
}
