import ./pictures { drawn, film }

const origin = Position { x: 0, y: 0 }

test "cells are stored row by row" {
  var grid = Grid.of(3, 2, (x, y) => :fixed(Fixed { value: F64(10 * y + x) }))
  expect grid.get(2, 1) == :fixed(Fixed { value: 12.0 }) and grid.cells[5] == grid.get(2, 1)
  grid.set(0, 1, :inactive)
  expect grid.cells[3] == :inactive
}

test "a size that's negative or too large is refused" {
  (width, height) = each((-1, 2), (-1, -1), (0, -1), (1 << 16, 1 << 16), (1 << 40, 1 << 40))
  expect Grid.filled(width, height, :inactive) fails :size(width, height)
}

test "a bad number is refused, with its place" {
  bad = each(F64.nan(), F64.infinity(), -F64.infinity())
  at = Position { x: 2, y: 1 }
  var grid = drawn(["...", "..."])
  expect grid.validate() succeeds

  grid.set(2, 1, :free(Free { source: bad }))
  expect grid.validate() fails :source(at)
  grid.set(2, 1, :fixed(Fixed { value: bad }))
  expect grid.validate() fails :fixed_value(at)
  grid.set(2, 1, :free(Free { conductivity: bad }))
  expect grid.validate() fails :conductivity(at)
  grid.set(2, 1, :fixed(Fixed { value: 0.0, conductivity: -1.0 }))
  expect grid.validate() fails :conductivity(at)
  grid.top_bottom = :walls(:insulated, :fixed(bad))
  expect grid.validate() fails :edge_value(:bottom)
}

fn bad_surfaces() -> List<Surface> {
  not_finite = [F64.nan(), F64.infinity(), -F64.infinity()]
  not_finite.flat_map(bad => [film(bad, 0.0), film(1.0, bad), film(0.0, bad), :inflow(bad)])
    + [film(-1.0, 0.0)]
}

test "a surface with a bad number is refused, with its place" {
  var grid = drawn([".."])
  bad = each(bad_surfaces())
  grid.set_surface(1, 0, :top, bad)
  expect grid.validate() fails :surface(Position { x: 1, y: 0 }, :top)
  grid.outline = each(bad, :fixed(F64.nan()))
  expect grid.validate() fails :outline
  grid.left_right = :walls(film(0.0, 1.0), bad)
  expect grid.validate() fails :edge_surface(:right)
}

test "a single side's surface is refused while that side isn't exposed" {
  var grid = drawn([".#"])
  grid.set_surface(0, 0, :right, each(Surface.insulated, film(1.0, 0.0)))
  expect grid.validate() succeeds

  grid.set(1, 0, each(Cell.free(Free {}), :free(Free { conductivity: 0.0 })))
  expect grid.validate() fails :not_exposed(origin, :right)
  grid.set_surface(0, 0, :right, none)
  expect grid.validate() succeeds

  grid.set_surface(0, 0, :top, :insulated)
  grid.top_bottom = :wraparound
  expect grid.validate() fails :not_exposed(origin, :top)
}

test "a leak with a bad number is refused, with its place" {
  var grid = drawn([each("..", ".5")])
  (coefficient, ambient) =
    each((-1.0, 0.0), (F64.infinity(), 0.0), (F64.nan(), 0.0), (0.0, F64.nan()))
  grid.set_leak(1, 0, Exchange { coefficient, ambient })
  expect grid.validate() fails :leak(Position { x: 1, y: 0 })
  grid.set_leak(1, 0, none)
  expect grid.validate() succeeds
}

test "a cell keeps its leak until it's inactive, and then takes none" {
  leak = Exchange { coefficient: 1.0, ambient: 2.0 }
  var grid = drawn(["."])
  grid.set_leak(0, 0, leak)
  grid.set(0, 0, :fixed(Fixed { value: 3.0 }))
  expect grid.leaks.get(origin) == leak

  grid.set(0, 0, :inactive)
  expect grid.leaks.is_empty()
  grid.set_leak(0, 0, leak)
  expect grid.leaks.is_empty()
}

test "no side of an inactive cell is exposed" {
  var grid = drawn(["#.", "##"])
  side = each(Side.all)
  grid.set_surface(0, 0, side, :fixed(1.0))
  expect grid.validate() fails :not_exposed(origin, side)
}

expect "{InvalidGrid.not_exposed(Position { x: 2, y: 1 }, :top)}"
  == "the top side of (2, 1) has a surface, but isn't exposed"

test "a face between two materials has their harmonic mean" {
  grid = Grid.of(2, 1, (x, _) => :free(Free { conductivity: if x == 0 { 1.0 } else { 3.0 } }))
  expect grid.face(origin, :right) == :cell(Position { x: 1, y: 0 }, 1.5)
}

expect harmonic_mean(1e-300, 1e300) == 2e-300
expect harmonic_mean(1e308, 1.5e308).is_finite()

test "a face is closed by an inactive cell, an insulator or an insulated edge" {
  var grid = drawn([".#", ".."])
  grid.set(0, 1, :free(Free { conductivity: 0.0 }))
  expect grid.face(origin, each(Side.all)) == :closed
}

test "a fixed edge is half a cell away" {
  var grid = drawn(["."])
  grid.left_right = :walls(:fixed(1.0), :fixed(2.0))
  grid.top_bottom = :walls(:fixed(3.0), :fixed(4.0))
  side = each(Side.all)
  expect grid.face(origin, side) == :outside(F64(Int(side) + 1), 2.0)
}

test "a film is in series with half a cell, and passes nothing without a coefficient" {
  var grid = drawn(["."])
  grid.left_right = :walls(film(6.0, 7.0), film(each(0.0, -0.0), 7.0))
  expect grid.face(origin, :left) == :outside(7.0, 1.5) and grid.face(origin, :right) == :closed
}

expect film_conductance(1.5e308, 1.5e308) == 1e308
expect film_conductance(1e308, 5e-324) == 5e-324 and film_conductance(5e-324, 1e308) == 1e-323

test "a wraparound edge leads to the far side, but never to the same cell" {
  var grid = drawn(["..."])
  grid.left_right = :wraparound
  grid.top_bottom = :wraparound
  expect grid.face(origin, :left) == :cell(Position { x: 2, y: 0 }, 1.0)
  expect grid.face(Position { x: 2, y: 0 }, :right) == :cell(origin, 1.0)
  expect grid.face(origin, :top) == :closed
}
