// Solving without a guess, on random grids.
import multigrid { Cell, Edges, Fixed, Free, Grid, Options, solve_partial }
import random
import ./plain { solve_plainly }
import ./samples { random_grid, random_surface }

test "the islands and the field agree with a plain solver's" (seed: u32) {
  var rng = random.new(seed)
  is_cooled = each(false, true)
  for _ in 0..10 {
    grid = random_grid(edit rng, 8, 3.0, is_cooled)
    plain = solve_plainly(grid)
    solved = solve_partial(grid, Options { tolerance: 1e-12 })

    expect solved.islands.map(island => (island.cells, island.is_insulated, island.net_source))
      == plain.islands.map(island => (island.cells, island.is_insulated, island.net))
    for number, island in solved.islands {
      expect island.outcome
        == if plain.islands[number].is_solvable { :converged } else { :unsolvable }
    }

    plain_field = plain.field()
    for index, value in solved.field() {
      if grid.cells[index] is :free(_) and plain_field[index] is some(expected) {
        expect value is some(found) and found.is_near(expected, 1e-8 * (1.0 + expected.abs()))
      } else {
        expect value == plain_field[index]
      }
    }
  }
}

test "an outline acts just as walls with the same surface do" (seed: u32) {
  var rng = random.new(seed)
  var inner = random_grid(edit rng, 12, 3.0)
  var framed = Grid.of(inner.width + 1, inner.height + 1, (x, y) => {
    if inner.has(x, y) { inner.get(x, y) } else { :inactive }
  })

  surface = random_surface(edit rng, 3.0)
  inner.left_right = :walls(surface, surface)
  inner.top_bottom = :walls(surface, surface)
  inner.outline = surface
  framed.left_right = :wraparound
  framed.top_bottom = :wraparound
  framed.outline = surface

  (alone, in_frame) = (solve_partial(inner), solve_partial(framed))
  expect alone.islands == in_frame.islands
  for y in 0..inner.height {
    for x in 0..inner.width { expect alone.value(x, y) == in_frame.value(x, y) }
  }
}

test "no numbers at all cause a panic, or a value that isn't finite" (
  cells: [Cell; 9],
  left_right: Edges,
  top_bottom: Edges,
) {
  var grid = Grid.of(3, 3, (x, y) => match cells[3 * y + x] {
    :inactive => :inactive
    :fixed(fixed) => :fixed(Fixed { ..fixed, conductivity: fixed.conductivity.abs() })
    :free(free) => :free(Free { ..free, conductivity: free.conductivity.abs() })
  })

  grid.left_right = left_right
  grid.top_bottom = top_bottom
  solved = solve_partial(grid) catch _ { return }
  expect solved.field().all(value => value?.is_finite() else true)
}
