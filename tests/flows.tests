// Flows through sides and edges, and out of sets of cells, on grids whose answers are known.
import math { tau }
import multigrid {
  Fixed, Free, Grid, NoValue, Options, Overflow, Position, Side, solve, solve_partial,
}
import ../src/pictures { drawn }

test "layers in series pass the flow that their resistances allow" {
  // Even where one float couldn't tell the good conductor's cells apart.
  (good, base) = each((4.0, 0.0), (1e18, 0.0), (4.0, 1e15))
  var grid = Grid.of(12, 5, (x, _) => :free(Free { conductivity: if x < 8 { good } else { 1.0 } }))
  grid.left_right = :walls(:fixed(base + 3.0), :fixed(base + 1.0))
  solved = solve(grid)

  expected = 5.0 * 2.0 / (8.0 / good + 4.0)
  expect solved.flow_across(:right).is_near(expected, 1e-7)
  expect solved.flow_across(:left).is_near(-expected, 1e-7)
  expect solved.flow_across(:top) == 0.0 and solved.flow_across(:bottom) == 0.0
}

test "a long, evenly heated bar passes all of its heat to its cold end" {
  // The default tolerance is as hard for two million cells as this one is for these.
  var grid = Grid.filled(10_000, 1, :free(Free { conductivity: 3.0, source: 0.1 }))
  grid.left_right = :walls(:fixed(0.0), :insulated)
  expect solve(grid, Options { tolerance: 1e-12 }).flow_across(:left).is_near(1000.0, 2e-9)
}

test "a small flow beside a large one is only as good as the tolerance times all that flows" {
  // A bar carries a flow of 0.4, and a little of it seeps through insulation to the bottom wall.
  var grid = Grid.of(100, 100, (_, y) => :free(Free {
    conductivity: if 40 <= y < 60 { 1e-12 } else { 1.0 },
  }))

  grid.top_bottom = :walls(:insulated, :fixed(0.0))
  for y in 0..40 {
    grid.set_surface(0, y, :left, :fixed(1.0))
    grid.set_surface(99, y, :right, :fixed(0.0))
  }

  (options, margin) = each((Options {}, 8e-9), (Options { tolerance: 1e-16 }, 1e-16))
  expect solve(grid, options).flow_across(:bottom).is_near(2.5e-12, margin)
}

test "an edge's flow is the sum over each of its own cells" {
  // Every cell is a different power of two, so no other choice of cells has the same sum.
  var grid =
    Grid.of(3, 2, (x, y) => :fixed(Fixed { value: F64(1 << (3 * y + x)), conductivity: 0.5 }))
  grid.left_right = :walls(:fixed(0.0), :fixed(0.0))
  grid.top_bottom = :walls(:fixed(0.0), :fixed(0.0))
  solved = solve(grid)
  expect solved.flow_across(:left) == 1.0 + 8.0 and solved.flow_across(:right) == 4.0 + 32.0
  expect solved.flow_across(:top) == 1.0 + 2.0 + 4.0
  expect solved.flow_across(:bottom) == 8.0 + 16.0 + 32.0
}

test "a ring's flow splits between its two ways around" {
  var grid = drawn(["+", ".", ".", "-"])
  grid.top_bottom = :wraparound
  solved = solve(grid)
  expect solved.flow(0, 0, :bottom).is_near(0.25, 1e-7)
  expect solved.flow_across(:top).is_near(0.75, 1e-7)
  expect solved.flow_across(:bottom) == -solved.flow_across(:top)
}

test "a heater gives off flow to free cells, fixed cells and fixed edges alike" {
  var grid = drawn(["66.0", "1###"])
  grid.left_right = :walls(:fixed(5.0), :insulated)
  heater = [Position { x: 0, y: 0 }, Position { x: 1, y: 0 }, Position { x: 0, y: 0 }]
  expect solve(grid).flow_out_of(heater).is_near(3.0 + 5.0 + 2.0, 1e-7)
}

test "a round pipe in a round jacket loses the heat that the textbook says" {
  radius = 40
  var pipe = List<Position>()
  grid = Grid.of(2 * radius + 1, 2 * radius + 1, (x, y) => {
    distance = F64(x - radius).hypot(F64(y - radius))
    if distance < 10.4 { pipe.push(Position { x, y }) }
    if distance < 10.4 { return :fixed(Fixed { value: 1.0 }) }
    if distance > 39.6 { :fixed(Fixed { value: 0.0 }) } else { :free(Free {}) }
  })

  // The outlines are stepped, which moves each by a part of a cell.
  expect solve(grid).flow_out_of(pipe).is_near(tau / (40.0 / 10.0).ln(), 0.05)
}

test "nothing flows into an inactive cell" {
  solved = solve(drawn([".9.", ".#.", ".0."]))
  expect solved.flow(1, 1, each(Side.all)) == 0.0 and solved.flow(1, 0, :bottom) == 0.0
}

test "a flow whose numbers overflow isn't handed back" {
  // A perfect conductor is held at the value of the edge beside it, so nothing really flows there.
  var grid = drawn(["5+"])
  grid.set(0, 0, :fixed(Fixed { value: 5.0, conductivity: F64.max_value() }))
  grid.left_right = :walls(:fixed(5.0), :insulated)
  solved = solve(grid)
  expect solved.flow(0, 0, :left) fails Overflow {}
  expect solved.flow_across(:left) fails Overflow {}
  expect solved.flow_out_of([Position { x: 0, y: 0 }]) fails Overflow {}
  expect solved.flow(0, 0, :right).is_near(-1.0, 1e-7)
}

test "nor is a sum of flows that overflows" {
  var grid = Grid.filled(1, 2, :fixed(Fixed { value: 1e308, conductivity: 0.5 }))
  grid.left_right = :walls(:fixed(0.0), :insulated)
  solved = solve(grid)
  expect solved.flow(0, 0, :left) == 1e308
  expect solved.flow_across(:left) fails Overflow {}
  expect solved.flow_out_of([Position { x: 0, y: 0 }, Position { x: 0, y: 1 }]) fails Overflow {}
}

test "an unsolvable island has no flows" {
  solved = solve_partial(drawn(["+.#0+"]))
  expect solved.flow(0, 0, :right) fails NoValue { cell: Position { x: 0, y: 0 } }
  expect solved.flow_out_of(solved.islands[0].cells) fails NoValue { .. }
  expect solved.flow_out_of(solved.islands[1].cells).is_near(1.0, 1e-7)
}

test "an edge that wraps through an unsolvable island has no flow, and the others still do" {
  var grid = drawn(["0+#", "###", "+.."])
  grid.left_right = :wraparound
  grid.top_bottom = :walls(:fixed(0.0), :insulated)
  solved = solve_partial(grid)
  expect solved.flow_across(each(Side.left, :right)) fails NoValue { .. }
  expect solved.flow_across(:top).is_near(2.0 / 3.0, 1e-7) and solved.flow_across(:bottom) == 0.0
}

expect solve(Grid.filled(0, 3, :inactive)).flow_across(:right) == 0.0
