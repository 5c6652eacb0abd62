// The residuals that a caller gets are what README.md says they are.
import multigrid { Free, Grid, Options, Position, Side, solve, solve_partial, solve_partial_from }
import random
import ../src/pictures { drawn }
import ./comparison { flows_follow_values, has_true_residual }
import ./samples { flawed, random_grid }

test "the last residual is that of the values and flows that the caller gets" (seed: u32) {
  var rng = random.new(seed)
  is_cooled = each(false, true)
  for decades in [3.0, 20.0, 40.0] {
    grid = random_grid(edit rng, 10, decades, is_cooled)
    solved = solve_partial(grid, Options { max_cycles: [0, 1, 2, 4, 8, 40][rng.below(6)] })
    for island in solved.islands {
      if island.outcome is :unsolvable { continue }
      expect has_true_residual(island, solved) and flows_follow_values(island.cells, solved)
    }
  }
}

test "from a guess too, the last residual is that of the values and flows" (seed: u32) {
  var rng = random.new(seed)
  grid = random_grid(edit rng, 10, 20.0 * rng.float(), is_cooled: each(false, true))
  guess = flawed(solve_partial(grid).field(), :noisy, 40.0, edit rng)
  for max_cycles in [0, 1, 3, 40] {
    solved = solve_partial_from(grid, guess, Options { max_cycles })
    for island in solved.islands {
      if island.outcome is :unsolvable { continue }
      expect has_true_residual(island, solved, is_guessed: true)
        and flows_follow_values(island.cells, solved)
    }
  }
}

test "an insulated island is judged by its flows after its mean is taken off" {
  // This was once called converged, and then handed back with a residual of 4e-4.
  conductivities = [[1e30, 1e30, 1e15, 1e30], [1.0, 1.0, 1e30, 1e30]]
  sources = [[0.0, 0.0, 0.0, 1.0], [-1.0, 0.0, 0.0, 0.0]]
  solved = solve_partial(Grid.of(4, 2, (x, y) => :free(Free {
    conductivity: conductivities[y][x],
    source: sources[y][x],
  })))

  expect has_true_residual(solved.islands[0], solved)
}

test "each island's flows add up, as closely as its last residual says" (seed: u32) {
  var rng = random.new(seed)
  grid = random_grid(edit rng, 20, 12.0)
  solved = solve_partial(grid, Options { tolerance: 1e-5 })
  for island in solved.islands {
    if island.outcome is :unsolvable { continue }
    expect island.outcome == :converged

    var imbalance = 0.0, traffic = 0.0
    for at in island.cells {
      :free(free) = grid.get(at.x, at.y) else panic("an island has only free cells")
      imbalance += (free.source - solved.flow_out_of([at])).abs()
      traffic += free.source.abs()
      for side in Side.all {
        if faces_wall_or_fixed_cell(grid, at, side) {
          traffic += solved.flow(at.x, at.y, side).abs()
        }
      }
    }

    expect imbalance <= (island.residuals[island.residuals.size - 1] + 1e-13) * traffic
    expect solved.flow_out_of(island.cells).is_near(island.net_source, 1e-5 * traffic)
  }
}

fn faces_wall_or_fixed_cell(grid: Grid, at: Position, side: Side) -> Bool {
  (dx, dy) = [(-1, 0), (1, 0), (0, -1), (0, 1)][Int(side)]
  edges = if dx != 0 { grid.left_right } else { grid.top_bottom }
  if edges is :walls(_, _) and not grid.has(at.x + dx, at.y + dy) { return true }
  grid.get((at.x + dx).floor_mod(grid.width), (at.y + dy).floor_mod(grid.height)) is :fixed(_)
}

test "the overall residuals are the worst island's" {
  solved = solve_partial(drawn(["+#0.9#0.....", "######.#..+.", "######.....9"]))
  expect solved.islands.map(island => island.residuals.size)[..2] == [0, 2]
  expect solved.residuals() == solved.islands[2].residuals
}

test "an island that has stopped counts with its last residual" {
  // The first island stops just inside this tolerance, and the second well inside it a cycle later.
  grid = drawn(["0.+..9#0.....", "#######.#..+.", "#######.....9"])
  solved = solve(grid, Options { tolerance: 0.11 })
  (early, late) = (solved.islands[0].residuals, solved.islands[1].residuals)
  expect early.size == 3 and late.size == 4 and late[3] < early[2] < late[2]
  expect solved.residuals() == [1.0, 1.0, late[2], early[2]]
}

test "an island that's out of range adds neither residuals nor cycles" {
  // The island on the right is exact at once, or takes a cycle.
  var grid = drawn([each("0...#0.0", "0...#0.9")])
  alone = solve(grid).residuals()

  // The one on the left only overflows in its first cycle.
  grid.set(3, 0, :free(Free { source: 1e308 }))
  solved = solve_partial(grid)
  expect solved.islands[0].outcome == :out_of_range and solved.islands[0].residuals.size == 2
  expect solved.residuals() == alone
}

test "the overall residual is the worst that stopping at that cycle would leave" (seed: u32) {
  var rng = random.new(seed)
  grid = random_grid(edit rng, 12, 3.0)
  for cycles, residual in solve_partial(grid, Options { tolerance: 1e-3 }).residuals() {
    stopped = solve_partial(grid, Options { tolerance: 1e-3, max_cycles: cycles })
    expect residual
      == (stopped.islands.filter_map(island => island.residuals.last()).max() else 0.0)
  }
}
