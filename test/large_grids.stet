// Times the solver on large, awkward grids, and checks that each takes few cycles and gets the
// right answer. Its argument is the length of a side.
import multigrid { Grid, Options, Solution }
import ../tests/answers { cycles }
import ../tests/comparison { errors_on, flows_follow_values, has_true_residual, is_conserved }
import ../tests/plain { solve_plainly }
import ../tests/scenes { Scene, grid_for }

const default_side = 700

// The plain solver's time grows with the cube of a side, so it gets a smaller copy of each scene.
const longest_plain_side = 120

const tolerance = Options {}.tolerance

fn agrees_with_plain_solver(grid: Grid) -> Bool {
  solved = multigrid.solve(grid)
  expected = solve_plainly(grid)
  solved.islands.map(island => island.cells) == expected.islands.map(island => island.cells)
    and solved.islands.all(
      island => errors_on(island.cells, solved, expected).are_within(tolerance)
    )
}

// Returns what's wrong, if anything is.
fn fault_in(scene: Scene, solved: Solution) -> Text? {
  if cycles(solved) > scene.most_cycles { return "should take at most {scene.most_cycles} cycles" }

  for island in solved.islands {
    if not has_true_residual(island, solved) { return "should report the residual of its flows" }
    if not flows_follow_values(island.cells, solved) {
      return "should have flows that fit its field"
    }
  }

  if not is_conserved(solved, tolerance) { return "should have flows that add up to its sources" }

  smaller = grid_for(scene, min(solved.grid.width, longest_plain_side))
  if agrees_with_plain_solver(smaller) { none } else { "should agree with the plain solver" }
}

fn main() -> u8 {
  side = match Env.args() {
    [] => default_side
    [argument] => argument.to_int() else return usage()
    else => return usage()
  }

  if side < 2 { return usage() }

  var status: u8 = 0
  for scene in Scene.all {
    grid = grid_for(scene, side)
    start = Clock.monotonic()
    solved = multigrid.solve(grid)
    took = Clock.monotonic() - start
    Console.print("{scene.name.pad_end(12)}{"{cycles(solved)}".pad_start(3)} cycles {took.ms()} ms")
    if fault_in(scene, solved) is some(fault) {
      Console.print("{scene.name} {fault}")
      status = 1
    }
  }

  status
}

fn usage() -> u8 {
  Log.line("usage: large_grids [SIDE], where SIDE is 2 or more")
  2
}
