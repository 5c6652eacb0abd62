// Sides that pass a given flow, which counts as a source.
import multigrid { Fixed, Free, Grid, Options, Position, Surface, Unsolvable, solve, solve_partial }
import ../src/pictures { drawn, film }
import ./comparison { has_field }

fn heated_bar(right: Surface) -> Grid {
  var grid = Grid.filled(3, 1, :free(Free { conductivity: 2.0 }))
  grid.left_right = :walls(:inflow(6.0), right)
  grid
}

test "inflows that balance leave an island insulated" {
  solved = solve(heated_bar(:inflow(-6.0)))
  expect solved.islands[0].is_insulated and has_field(solved, [3.0, 0.0, -3.0])
  expect solved.flow_across(:left) == -6.0 and solved.flow_across(:right) == 6.0
}

test "inflows that don't balance are unsolvable" {
  grid = heated_bar(:inflow(-5.0))
  expect solve(grid) fails Unsolvable { .. }

  solved = solve_partial(grid)
  island = solved.islands[0]
  expect island.outcome == :unsolvable and island.cells.size == 3 and island.net_source == 1.0
  expect solved.field() == [none, none, none] and solved.flow(0, 0, :left) == -6.0
}

test "a film takes away what an inflow brings" {
  solved = solve(heated_bar(film(3.0, 10.0)))
  expect not solved.islands[0].is_insulated and solved.islands[0].net_source == 6.0
  expect has_field(solved, [19.5, 16.5, 13.5])
}

test "a fixed cell takes its own inflow, and a cell that doesn't conduct has none" {
  var grid = drawn(["5."])
  grid.set(1, 0, :free(Free { conductivity: 0.0 }))
  grid.left_right = :walls(:inflow(2.0), :inflow(7.0))
  solved = solve(grid)
  expect solved.field() == [5.0, 0.0] and solved.islands[0].net_source == 0.0
  expect solved.flow_out_of([Position { x: 0, y: 0 }]) == -2.0 and solved.flow_across(:right) == 0.0
}

test "each inflow counts by itself in the net source and the balance" {
  // Added up in the cell, these would be either 0 or wholly out of balance.
  var grid = drawn(["+."])
  grid.set_surface(0, 0, :top, :inflow(1e20))
  grid.set_surface(0, 0, :bottom, :inflow(-1e20))
  strict = solve_partial(grid, Options { balance_tolerance: 0.0 }).islands[0]
  expect strict.outcome == :unsolvable and strict.net_source == 1.0
  expect has_field(solve(grid), [0.0, 0.0])
}

test "an inflow gives up its share of a remainder that's allowed" {
  solved = solve(heated_bar(:inflow(-3.0)), Options { balance_tolerance: 0.5 })
  expect has_field(solved, [2.0, 0.0, -2.0]) and solved.flow_across(:left) == -6.0
}

test "an inflow isn't rounded away beside its cell's source" {
  var grid = drawn(["0o+-"])
  grid.set_surface(2, 0, :top, :inflow(1e-17))
  expect solve(grid).value(1, 0) is some(value) and value.is_near(0.05, 1e-7)
}
