// Films, inflows and held values on the sides that face a wall or an inactive cell.
import multigrid { Fixed, Free, Grid, NoValue, Overflow, Side, Surface, solve, solve_partial }
import ../src/pictures { drawn, film }
import ./nearness { are_about, is_about }

test "a bar between two films" {
  var grid = drawn([".."])
  grid.left_right = :walls(film(2.0, 90.0), film(0.5, 0.0))
  solved = solve(grid)
  expect are_about(solved.field(), [70.0, 50.0]) and not solved.islands[0].is_insulated
  expect solved.flow_across(:left).is_near(-20.0, 1e-6)
  expect solved.flow_across(:right).is_near(20.0, 1e-6)
  expect is_about(solved.surface_value(0, 0, :left), 80.0)
  expect is_about(solved.surface_value(1, 0, :right), 40.0)
  expect solved.surface_value(0, 0, :right) is none and solved.surface_value(1, 0, :left) is none
}

// The first cell has a source of 6, and the outline has a film.
fn cooled_row(row: Str) -> Grid {
  var grid = drawn([row])
  grid.set(0, 0, :free(Free { source: 6.0 }))
  grid.outline = film(2.0, 20.0)
  grid
}

test "a film on the outline cools each island by itself" {
  solved = solve(cooled_row(".#."))
  expect solved.islands.size == 2 and are_about(solved.field(), [26.0, none, 20.0])
  expect solved.flow_across_outline().is_near(6.0, 1e-6)
  expect is_about(solved.surface_value(0, 0, :right), 23.0)

  side = each(Side.all)
  expect solved.flow(1, 0, side) == 0.0 and solved.surface_value(1, 0, side) is none
}

test "flow reaches the outline around a wraparound edge" {
  var grid = cooled_row(".#.")
  grid.left_right = :wraparound
  solved = solve(grid)
  expect solved.islands.size == 1 and are_about(solved.field(), [24.0, none, 22.0])
  expect solved.flow_across(:left).is_near(2.0, 1e-6)
  expect solved.flow_across_outline().is_near(6.0, 1e-6)
}

test "a single side's surface overrides the outline's" {
  var grid = cooled_row(".#.")
  grid.left_right = :wraparound
  grid.set_surface(2, 0, :left, :fixed(0.0))
  solved = solve(grid)
  expect are_about(solved.field(), [15.6, none, 5.2])
  expect solved.flow_across_outline().is_near(6.0, 1e-6)
}

test "a single side's surface overrides its wall's, and its flow crosses that edge" {
  var grid = drawn(["+", "."])
  grid.left_right = :walls(:fixed(5.0), :insulated)
  grid.set_surface(0, 0, :left, :insulated)
  grid.set_surface(0, 1, :left, film(2.0, 1.0))
  solved = solve(grid)
  expect are_about(solved.field(), [3.0, 2.0])
  expect solved.flow_across(:left).is_near(1.0, 1e-6) and solved.flow_across_outline() == 0.0
}

test "a side on the outline never counts as flow across an edge" {
  var grid = cooled_row(".#")
  grid.left_right = :wraparound
  solved = solve(grid)
  expect are_about(solved.field(), [23.0, none])
  expect solved.flow(0, 0, :left).is_near(3.0, 1e-6)
    and solved.flow(0, 0, :right).is_near(3.0, 1e-6)
  expect solved.flow_across_outline().is_near(6.0, 1e-6)
  expect solved.flow_across(each(Side.all)) == 0.0
}

test "the outline has no flow if a value beside it is missing, or if its sum overflows" {
  var grid = cooled_row(".#")
  grid.set(0, 0, :free(Free { source: 1e300, conductivity: 1e-300 }))
  expect solve_partial(grid).flow_across_outline() fails NoValue { .. }

  grid = drawn(["0#0"])
  grid.outline = film(2.0, 1e308)
  expect solve(grid).flow(0, 0, :right) == -1e308
  expect solve(grid).flow_across_outline() fails Overflow {}
}

expect solve(Grid.filled(0, 3, :inactive)).flow_across_outline() == 0.0

test "a surface that passes nothing is at its cell's value" {
  (conductivity, surface) = each(
    (1.0, Surface.insulated),
    (1.0, film(0.0, -1e308)),
    (0.0, :fixed(2.0)),
    (0.0, :inflow(2.0)),
  )
  var grid = Grid.filled(1, 1, :fixed(Fixed { value: 1e308, conductivity }))
  grid.left_right = :walls(surface, :insulated)
  expect solve(grid).surface_value(0, 0, :left) == 1e308
}

test "a surface's value isn't swamped by a much larger one on either side of it" {
  var grid = Grid.filled(1, 1, :fixed(Fixed { value: 1e20, conductivity: 0.5 }))
  grid.left_right = :walls(:fixed(0.1), film(1e20, 2.0))
  expect solve(grid).surface_value(0, 0, :left) == 0.1
  expect is_about(solve(grid).surface_value(0, 0, :right), 3.0)

  grid.set(0, 0, :fixed(Fixed { value: 2.0, conductivity: 0.5 }))
  grid.left_right = :walls(:insulated, film(1e-20, 1e20))
  expect is_about(solve(grid).surface_value(0, 0, :right), 3.0)
}

test "a surface value that overflows isn't handed back" {
  var grid = Grid.filled(1, 1, :fixed(Fixed { value: 1e308, conductivity: 1e-300 }))
  grid.left_right = :walls(each(Surface.inflow(1e300), film(1.0, -1e308)), :insulated)
  expect solve(grid).surface_value(0, 0, :left) fails Overflow {}
}
