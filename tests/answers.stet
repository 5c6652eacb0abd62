// Reads what tests compare off a solution.
import multigrid { Position, Side, Solution }

// How many cycles its slowest island took.
pub fn cycles(solved: Solution) -> Int { solved.residuals().size - 1 }

// Every number that a caller can ask about one cell, as its bits, or none if it has none.
pub fn answers_at(solved: Solution, at: Position) -> List<u64?> {
  var answers: List<F64?> = [solved.value(at.x, at.y)]
  answers.push(some(solved.leak(at.x, at.y)) catch _ { none })
  for side in Side.all {
    answers.push(some(solved.flow(at.x, at.y, side)) catch _ { none })
    answers.push(solved.surface_value(at.x, at.y, side) catch _ { none })
  }

  answers.map(answer => answer?.bits())
}

// An island's residuals and values, as their bits.
pub fn answers_on(solved: Solution, number: Int) -> List<u64> {
  island = solved.islands[number]
  values = island.cells.filter_map(at => solved.value(at.x, at.y))
  (island.residuals + values).map(answer => answer.bits())
}
