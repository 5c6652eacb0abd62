// Cells that lose flow out of the plane.
import multigrid { Fixed, Free, Grid, NoValue, Overflow, Position, solve, solve_partial }
import ../src/pictures { drawn, film }
import ./leaky_grids { board, leaking }
import ./nearness { are_about }

test "a fixed cell gives off its own leak too" {
  var grid = leaking(drawn([".."]), 1.0, _ => 20.0)
  grid.set(0, 0, :fixed(Fixed { value: 100.0 }))
  solved = solve(grid)
  expect solved.value(0, 0) == 100.0 and are_about(solved.field(), [100.0, 60.0])
  expect solved.leak(0, 0) == 80.0 and solved.leak(1, 0).is_near(40.0, 1e-6)
  expect solved.total_leak().is_near(120.0, 1e-6)
  expect solved.flow_out_of([Position { x: 0, y: 0 }]).is_near(120.0, 1e-6)
}

test "a cell that doesn't conduct still leaks" {
  var grid =
    leaking(Grid.filled(1, 1, :free(Free { conductivity: 0.0, source: 3.0 })), 0.5, _ => 10.0)
  grid.left_right = :walls(:inflow(7.0), :insulated)
  solved = solve(grid)
  expect are_about(solved.field(), [16.0]) and not solved.islands[0].is_insulated
  expect solved.leak(0, 0).is_near(3.0, 1e-6) and solved.flow_across(:left) == 0.0
}

test "coefficients of 0 leave an island insulated" {
  var grid = leaking(Grid.filled(1, 1, :free(Free { source: 3.0 })), 0.0, _ => 10.0)
  grid.left_right = :walls(film(0.0, 10.0), :insulated)
  solved = solve_partial(grid)
  island = solved.islands[0]
  expect island.is_insulated and island.outcome == :unsolvable and island.net_source == 3.0
  expect solved.leak(0, 0) == 0.0 and solved.total_leak() == 0.0
}

test "a circuit board loses its heat from its flat sides" {
  solved = solve(board(0.02))
  expect solved.value(50, 50)?.to_fixed(4) == "55.3490"
    and solved.value(0, 0)?.to_fixed(4) == "32.0591"
  expect solved.total_leak().is_near(2.0, 1e-7)
}

test "there's no leak without a value, nor one that overflows" {
  missing =
    solve_partial(leaking(Grid.filled(1, 1, :free(Free { source: 1e300 })), 1e-300, _ => 0.0))
  expect missing.leak(0, 0) fails NoValue { cell: Position { x: 0, y: 0 } }
  expect missing.total_leak() fails NoValue { .. }
  expect missing.flow_out_of(missing.islands[0].cells) fails NoValue { .. }

  expect solve(leaking(drawn(["0"]), 2.0, _ => 1e308)).leak(0, 0) fails Overflow {}
  large = solve(leaking(drawn(["00"]), 1.0, _ => 1e308))
  expect large.leak(0, 0) == -1e308
  expect large.total_leak() fails Overflow {}
}
