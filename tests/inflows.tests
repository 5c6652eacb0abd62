// Sides that pass a given flow, which counts as a source.
import multigrid { Free, Grid, Options, Position, Side, Surface, Unsolvable, solve, solve_partial }
import random
import ../src/pictures { drawn, film }
import ./nearness { are_about, is_about }

fn heated_bar(right: Surface) -> Grid {
  var grid = Grid.filled(3, 1, :free(Free { conductivity: 2.0 }))
  grid.left_right = :walls(:inflow(6.0), right)
  grid
}

test "inflows that balance leave an island insulated" {
  solved = solve(heated_bar(:inflow(-6.0)))
  expect solved.islands[0].is_insulated and are_about(solved.field(), [3.0, 0.0, -3.0])
  expect solved.flow_across(:left) == -6.0 and solved.flow_across(:right) == 6.0
  expect is_about(solved.surface_value(0, 0, :left), 4.5)
}

test "inflows that don't balance are unsolvable" {
  grid = heated_bar(:inflow(-5.0))
  expect solve(grid) fails Unsolvable { .. }

  solved = solve_partial(grid)
  island = solved.islands[0]
  expect island.outcome == :unsolvable and island.cells.size == 3 and island.net_source == 1.0
  expect solved.field() == [none, none, none] and solved.flow(0, 0, :left) == -6.0
  expect solved.surface_value(0, 0, each(Side.all)) is none
}

test "a film takes away what an inflow brings" {
  solved = solve(heated_bar(film(3.0, 10.0)))
  expect not solved.islands[0].is_insulated and solved.islands[0].net_source == 6.0
  expect are_about(solved.field(), [19.5, 16.5, 13.5])
  expect is_about(solved.surface_value(2, 0, :right), 12.0)
}

test "a fixed cell takes its own inflow, and a cell that doesn't conduct has none" {
  var grid = drawn(["5."])
  grid.set(1, 0, :free(Free { conductivity: 0.0 }))
  grid.left_right = :walls(:inflow(2.0), :inflow(7.0))
  solved = solve(grid)
  expect solved.field() == [5.0, 0.0] and solved.islands[0].net_source == 0.0
  expect solved.flow_out_of([Position { x: 0, y: 0 }]) == -2.0 and solved.flow_across(:right) == 0.0
}

test "each inflow counts by itself in the net source and the balance" {
  // Added up in the cell, these would be either 0 or wholly out of balance.
  var grid = drawn(["+."])
  grid.set_surface(0, 0, :top, :inflow(1e20))
  grid.set_surface(0, 0, :bottom, :inflow(-1e20))
  strict = solve_partial(grid, Options { balance_tolerance: 0.0 }).islands[0]
  expect strict.outcome == :unsolvable and strict.net_source == 1.0
  expect are_about(solve(grid).field(), [0.0, 0.0])
}

test "an inflow gives up its share of a remainder that's allowed" {
  solved = solve(heated_bar(:inflow(-3.0)), Options { balance_tolerance: 0.5 })
  expect are_about(solved.field(), [2.0, 0.0, -2.0]) and solved.flow_across(:left) == -6.0
}

test "an inflow isn't rounded away beside its cell's source" {
  var grid = drawn(["0o+-"])
  grid.set_surface(2, 0, :top, :inflow(1e-17))
  expect solve(grid).value(1, 0) is some(value) and value.is_near(0.05, 1e-7)
}

test "a strip whose cells each pass on their own source is level, however that rounds" (seed: u32) {
  var rng = random.new(seed)
  (top, bottom) = each((0.1, 0.2), (rng.normal(), rng.normal()))
  source = each(0.0, 1e-13) * top - (top + bottom)
  var grid = Grid.filled(each(1, 2, 30), 1, :free(Free { source }))
  grid.top_bottom = :walls(:inflow(top), :inflow(bottom))
  expect solve(grid).field().all(value => value is some(level) and level.abs() < 1e-25)
}

test "what rounding leaves in one cell doesn't disturb faint sources in others" {
  faint = each(0.0, 1e-15, 1e-30)
  sources = [faint, -faint, -0.3]
  var grid = Grid.of(3, 1, (x, _) => :free(Free { source: sources[x] }))
  grid.set_surface(2, 0, :top, :inflow(0.1))
  grid.set_surface(2, 0, :bottom, :inflow(0.2))
  solved = solve(grid)
  expect solved.flow(0, 0, :right).is_near(faint, 1e-7 * faint)
  expect solved.flow(1, 0, :right).is_near(0.0, 1e-7 * faint)
}
