// Checks that plates with faint leaks converge as they settle, however nearly level they get.
import multigrid { Free, Grid, Solution, solve }
import ../tests/nearness { are_all_about }
import ../tests/leaky_grids { leaking, stepped }

fn plate(side: Int, conductivity: F64) -> Grid {
  Grid.filled(side, side, :free(Free { conductivity }))
}

// A square field that's at one value in its first columns, and another in the rest.
fn two_levels(side: Size, columns: Int, first: F64, rest: F64) -> List<F64?> {
  List.filled_by(side * side, index => some(if index % side < columns { first } else { rest }))
}

// Prints and returns whether it has settled at that level.
fn report_settling(name: Str, solved: Solution, level: F64, margin: F64) -> Bool {
  is_right = are_all_about(solved.field(), level, margin)
  Console.print("{name} {if is_right { "settles" } else { "should settle" }} at {level}")
  is_right
}

fn main() -> u8 {
  var verdicts = List<Bool>()
  for (side, conductivity, leak, columns) in [(200, 0.6, 1e-5, 66), (100, 0.03, 1e-7, 33)] {
    for is_guessed in [false, true] {
      start = two_levels(side, columns, 55.0, 25.0)
      solved = stepped(plate(side, conductivity), start, leak, 40, is_guessed)
      verdicts.push(report_settling("a side of {side} (guessed: {is_guessed})", solved, 34.9, 1e-5))
    }
  }

  ambients = two_levels(1000, 333, 300.0000001, 300.0)
  large = leaking(plate(1000, 1.0), 1e-9, index => ambients[index])
  verdicts.push(report_settling("a side of 1000", solve(large), 300.0000000333, 1e-10))
  if verdicts.has(false) { 1 } else { 0 }
}
