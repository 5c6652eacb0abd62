// Nothing is lost on the way, on random grids of uneven materials.
import math
import multigrid { Free, Grid, Options, Position, Side, solve, solve_partial }
import random { Rng }
import ./nearness { is_about }
import ./plain { is_on_outline, solve_plainly, source, surface_on }
import ./samples { positions, random_grid }

// Takes the sources and inflows off any island that's unsolvable, so that every flow exists.
fn solvable_grid(edit rng: Rng, longest_side: Int, decades: F64, is_cooled: Bool) -> Grid {
  var grid = random_grid(edit rng, longest_side, decades, is_cooled)
  for island in solve_plainly(grid).islands {
    if island.is_solvable { continue }
    for at in island.cells {
      :free(free) = grid.get(at.x, at.y) else panic("an island has only free cells")
      grid.set(at.x, at.y, :free(Free { ..free, source: 0.0 }))
      for side in Side.all {
        if surface_on(grid, at.y * grid.width + at.x, side) is some(:inflow(_)) {
          grid.set_surface(at.x, at.y, side, :insulated)
        }
      }
    }
  }

  grid
}

fn is_on_edge(grid: Grid, at: Position, edge: Side) -> Bool {
  [at.x == 0, at.x == grid.width - 1, at.y == 0, at.y == grid.height - 1][Int(edge)]
}

test "what leaves a cell is exactly what enters its neighbor" (seed: u32) {
  var rng = random.new(seed)
  var grid = random_grid(edit rng, 8, 6.0)
  grid.left_right = :wraparound
  grid.top_bottom = each(grid.top_bottom, :wraparound)
  solved = solve_partial(grid)
  for Position { x, y } in positions(grid) {
    leaving = solved.flow(x, y, :right) catch _ { continue }
    expect solved.flow((x + 1) % grid.width, y, :left) == -leaving
  }

  for Position { x, y } in positions(grid) {
    if y == grid.height - 1 and grid.top_bottom is not :wraparound { continue }
    leaving = solved.flow(x, y, :bottom) catch _ { continue }
    expect solved.flow(x, (y + 1) % grid.height, :top) == -leaving
  }
}

test "the edges, outline, leaks and fixed cells take away just what the sources add" (seed: u32) {
  var rng = random.new(seed)
  is_cooled = each(false, true)
  for decades in [0.0, 3.0, 6.0] {
    grid = solvable_grid(edit rng, 12, decades, is_cooled)

    // Sources that cancel can keep an island from so small a residual, but nothing may be lost.
    solved = solve_partial(grid, Options { tolerance: 1e-12 })

    sources = List.filled_by(grid.cells.size, index => source(grid, index))
    fixed_cells = positions(grid).filter(at => grid.get(at.x, at.y) is :fixed(_))
    var taken: List<F64> = [
      -solved.flow_out_of(fixed_cells),
      solved.flow_across_outline(),
      solved.total_leak(),
    ]
    for edge in Side.all { taken.push(solved.flow_across(edge)) }

    var traffic = math.sum_of(sources, added => added.abs())
    for index, at in positions(grid) {
      traffic += solved.leak(at.x, at.y).abs()
      for side in Side.all {
        if fixed_cells.has(at) or is_on_edge(grid, at, side) or is_on_outline(grid, index, side) {
          traffic += solved.flow(at.x, at.y, side).abs()
        }
      }
    }

    expect math.exact_sum(taken).is_near(math.exact_sum(sources), 1e-12 * traffic)
  }
}

test "the flows, leaks and surface values agree with a plain solver's" (seed: u32) {
  var rng = random.new(seed)
  grid = solvable_grid(edit rng, 12, 3.0, is_cooled: each(false, true))
  solved = solve(grid, Options { tolerance: 1e-12 })
  expected = solve_plainly(grid)

  var across = [0.0; 4], across_outline = 0.0, chosen = List<Position>(), out_of_chosen = 0.0
  var leaked = 0.0
  for index, at in positions(grid) {
    is_chosen = rng.chance(0.5)
    if is_chosen { chosen.push(at) }

    leak = expected.leak(index) else panic("every island is solvable")
    expect solved.leak(at.x, at.y).is_near(leak, 1e-9)
    leaked += leak
    if is_chosen { out_of_chosen += leak }
    for side in Side.all {
      flow = expected.flow(index, side) else panic("every island is solvable")
      expect solved.flow(at.x, at.y, side).is_near(flow, 1e-9)
      expect is_about(solved.surface_value(at.x, at.y, side), expected.surface_value(index, side))
      if is_on_outline(grid, index, side) {
        across_outline += flow
      } else if is_on_edge(grid, at, side) {
        across[Int(side)] += flow
      }

      if is_chosen { out_of_chosen += flow }
    }
  }

  for edge in Side.all {
    expect solved.flow_across(edge).is_near(across[Int(edge)], 1e-9)
  }

  expect solved.flow_across_outline().is_near(across_outline, 1e-9)
  expect solved.total_leak().is_near(leaked, 1e-9)
  expect solved.flow_out_of(chosen).is_near(out_of_chosen, 1e-9)
}
