// Sources and values that are too small for floats to do arithmetic on.
import multigrid { Fixed, Free, Grid, Unsolvable, solve, solve_from, solve_partial }
import ./nearness { are_all_about }
import ./leaky_grids { stepped }

fn held_cell(free: Free) -> Grid {
  var grid = Grid.filled(1, 1, :free(free))
  grid.left_right = :walls(:fixed(25.0), :insulated)
  grid
}

test "the tiles under the far tail of a heat spot are at their outline's value" {
  var tiles = Grid.of(200, 200, (x, y) => {
    if x % 10 == 9 or y % 10 == 9 { return :inactive }
    :free(Free { source: (-F64((x - 104).pow(2) + (y - 104).pow(2)) / 18.0).exp() })
  })

  tiles.outline = :fixed(25.0)
  solved = solve(tiles)
  expect solved.islands.size == 400 and solved.value(24, 14) == 25.0
  expect solved.value(104, 104)?.to_fixed(4) == "29.4799"
}

test "a vanishing source converges, and still leaves through the wall" {
  solved = solve(held_cell(Free { source: 1e-310 }))
  expect solved.value(0, 0) == 25.0 and solved.flow_across(:left) == 1e-310
}

test "a fixed cell takes the flows of two islands that are scaled differently" {
  var grid = Grid.of(3, 1, (x, _) => :free(Free { source: [1e-310, 0.0, 1e-20][x] }))
  grid.set(1, 0, :fixed(Fixed { value: 25.0 }))
  solved = solve(grid)
  expect solved.field() == [25.0, 25.0, 25.0]
  expect solved.flow(1, 0, :left) == -1e-310 and solved.flow(1, 0, :right) == -1e-20
}

test "a source that overflows is still out of range" {
  solved = solve_partial(held_cell(Free { source: 1e308, conductivity: 1e-10 }))
  expect solved.islands[0].outcome == :out_of_range
}

test "a plate cools all the way to 0" {
  var plate = Grid.filled(10, 10, :free(Free {}))
  plate.left_right = :walls(:fixed(0.0), :fixed(0.0))
  solved = stepped(plate, List.filled<F64?>(100, 100.0), 0.01, 400, is_guessed: each(false, true))
  expect are_all_about(solved.field(), 0.0, 1e-270)
}

test "a vanishing source converges beside a source and an inflow that cancel" {
  large = each(1.0, 1e200)
  var grid = Grid.of(2, 1, (x, _) => :free(Free { source: [1e-310, large][x] }))
  grid.left_right = :walls(:fixed(0.0), :inflow(-large))
  expect solve(grid).flow_across(:left).is_near(1e-310, 1e-317)
}

test "vanishing sources still have to balance on an insulated island" {
  grid = Grid.of(2, 1, (x, _) => :free(Free { source: [1e-323, -5e-324][x] }))
  expect solve(grid) fails Unsolvable { .. }
}

test "a guess that dwarfs a vanishing source doesn't cost the answer" {
  solved = solve_from(held_cell(Free { source: 1e-310 }), [each(25.0, 26.0, 1e30, -1e308)])
  expect solved.value(0, 0) == 25.0 and solved.flow_across(:left) == 1e-310
}
