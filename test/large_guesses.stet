// Solves large, awkward grids from guesses. A good one has to save cycles, and a poor one mustn't
// cost the answer.
import multigrid { Grid, Options, Solution, solve, solve_from }
import random
import ../tests/answers { cycles }
import ../tests/comparison { errors_on, is_conserved }
import ../tests/plain { solve_plainly }
import ../tests/scenes { Scene, grid_for }

const tolerance = Options {}.tolerance

type Guess = own | trimmed | patchy | noise | absurd

fn entries_for(guess: Guess, answer: [F64?]) -> List<F64?> {
  var rng = random.new(2)  // With the scenes' seed, the missing entries would be in their holes.
  answer.map(entry => match guess {
    :own => entry
    :trimmed => entry.map(value => value * (1.0 + 1e-7))
    :patchy => if rng.chance(0.01) { none } else { entry }
    :noise => some(1e6 * rng.float())
    :absurd => some(1e308 * rng.float())
  })
}

// Returns whether every guess gives an answer that `is_right` accepts, in few enough cycles.
fn tries(name: Str, grid: Grid, guesses: [Guess], is_right: fn(Solution) -> Bool) -> Bool {
  usual = solve(grid)
  var report = "{name}: {cycles(usual)} cycles", has_passed = true
  for guess in guesses {
    solved = solve_from(grid, entries_for(guess, usual.field()))
    report.add(", {guess.name} {cycles(solved)}")
    if not is_right(solved) {
      report.add(" (should get the right answer)")
      has_passed = false
    }

    // In the inclusions, rounding values of 300 to floats drives more flow than the walls do.
    is_good = guess is :own or (guess is :trimmed and name != Scene.inclusions.name)
    if is_good and cycles(solved) > 1 and cycles(solved) >= cycles(usual) {
      report.add(" (should save cycles)")
      has_passed = false
    }
  }

  Console.print(report)
  has_passed
}

fn main() -> u8 {
  var verdicts = List<Bool>()
  for scene in Scene.all {
    grid = grid_for(scene, 100)
    expected = solve_plainly(grid)
    verdicts.push(tries(scene.name, grid, Guess.all, solved => solved.islands.all(island => {
      errors_on(island.cells, solved, expected).are_within(tolerance) catch _ { false }
    })))
  }

  verdicts.push(
    tries("a million cells", grid_for(:plate, 1000), [:own, :patchy, :absurd], solved => {
      is_conserved(solved, tolerance) catch _ { false }
    })
  )

  if verdicts.has(false) { 1 } else { 0 }
}
