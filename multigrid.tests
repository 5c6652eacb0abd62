import ./src/pictures { drawn }
import ./tests/nearness { is_about }

test "a plate between two fixed edges is a straight slope" {
  var grid = Grid.filled(10, 3, :free(Free {}))
  grid.left_right = :walls(:fixed(100.0), :fixed(0.0))
  grid.top_bottom = each(Edges.wraparound, :walls(:insulated, :insulated))
  solved = solve(grid)
  for x in 0..10 { expect is_about(solved.value(x, 1), 95.0 - 10.0 * F64(x)) }
}

test "Edge is another name for Surface" {
  wall: Surface = Edge.fixed(1.0)
  expect wall == :fixed(1.0)
}

test "fixed cells come back to the last bit, and inactive ones have no value" {
  value = each(0.1, -0.0, 5e-324, 1e300)
  var grid = drawn(["0.#1"])
  grid.set(0, 0, :fixed(Fixed { value }))
  solved = solve(grid)
  expect solved.value(0, 0)?.bits() == value.bits()
  expect solved.field() == [value, value, none, 1.0]
}

test "each unsolvable island is reported with its cells" {
  _ = solve(drawn(["+.#0+#-", ".+#..##"])) catch Unsolvable(e) {
    expect e.islands.map(island => island.cells.map(at => (at.x, at.y)))
      == [[(0, 0), (1, 0), (0, 1), (1, 1)], [(6, 0)]]
    expect "{e}"
      == "the island of 4 cells at (0, 0) is insulated, but its sources add up to 2; "
        + "the island of 1 cell at (6, 0) is insulated, but its sources add up to -1"
    return
  }

  expect false
}

test "sources are unsolvable even if their sum is too large for a float" {
  sources: List<F64> = each([1e308, 1e308], [-1e308, -1e308], [1e308, 1e308, -1e308])
  grid = Grid.of(sources.size, 1, (x, _) => :free(Free { source: sources[x] }))
  options = Options { balance_tolerance: each(0.0, 1e-12) }
  expect solve(grid, options) fails Unsolvable { .. }
  expect solve_partial(grid, options).field().all(value => value is none)
}

test "a net source that's too large for a float is infinite, and keeps its sign" {
  sign = each(1.0, -1.0)
  solved = solve_partial(Grid.filled(2, 1, :free(Free { source: sign * 1e308 })))
  expect solved.islands.map(island => (island.outcome, island.net_source))
    == [(:unsolvable, sign * F64.infinity())]
}

test "an unsolvable island is reported in place of one that didn't converge" {
  (grid, options) = (drawn(["+#0.8"]), Options { max_cycles: 0 })
  partial = solve_partial(grid, options)
  expect partial.islands.map(island => island.outcome) == [:unsolvable, :out_of_cycles]
  expect solve(grid, options) fails Unsolvable(report) and report.islands == partial.islands[..1]
}

test "a partial solution has values for the other islands" {
  solved = solve_partial(drawn(["+.#0+#+-"]))
  expect solved.islands.map(island => (island.outcome, island.is_insulated))
    == [(:unsolvable, true), (:converged, false), (:converged, true)]
  expect solved.value(0, 0) is none and solved.value(1, 0) is none
  expect is_about(solved.value(4, 0), 1.0) and is_about(solved.value(7, 0), -0.5)
}

test "running out of cycles is a failure, unless a partial solution will do" {
  grid = drawn(["0.....", ".#..+.", ".....9"])
  expect solve(grid, Options { max_cycles: 1 }) fails NotConverged { .. }

  solved = solve_partial(grid, Options { max_cycles: 1 })
  expect solved.islands[0].outcome == :out_of_cycles and solved.value(1, 0) is not none
  expect solved.residuals().size == 2
  expect "{NotConverged { islands: solved.islands }}"
    == "the island of 15 cells at (1, 0) still has a residual of {solved.residuals()[1]} after max_cycles"
}

test "a grid with no free cells needs no cycles" {
  solved = solve(each(drawn(["#3"]), Grid.filled(0, 0, :inactive), Grid.filled(0, 5, :inactive)))
  expect solved.islands.is_empty() and solved.residuals() == [0.0]
}

test "bad numbers are refused" {
  grid = drawn(["0."])
  bad = each(-1.0, F64.nan(), F64.infinity())
  expect solve(grid, Options { tolerance: bad }) fails InvalidOption.tolerance
  expect solve(grid, Options { balance_tolerance: bad }) fails InvalidOption.balance_tolerance
  expect solve(grid, Options { max_cycles: -1 }) fails InvalidOption.max_cycles
  expect solve(Grid.filled(1, 1, :free(Free { conductivity: bad }))) fails InvalidGrid.conductivity(
    Position { x: 0, y: 0 }
  )
}
