// Measures how far a solution is from the plain solver's.
import multigrid { Position, Side, Solution }
import ./plain { PlainSolution, contact }
import ./precise { Precise }

pub data Errors {
  value: F64,  // The worst value's, as a share of the island's range of values.
  flow: F64,   // The worst face's, as a share of all the flow that enters and leaves the island.
}

// Both solvers have to have found values for the island.
pub fn errors_on(cells: [Position], solved: Solution, expected: PlainSolution) -> Errors {
  grid = expected.grid
  var value_error = 0.0, flow_error = 0.0, traffic = 0.0, levels = List<Precise>()
  for at in cells {
    index = at.y * grid.width + at.x
    level = expected.values[index] else panic("the plain solver has no value")
    value = solved.value(at.x, at.y) else panic("the package has no value")
    levels.push(level)

    // A float can't be closer than its last digit.
    value_error = max(value_error, (value - level.rounded).abs() - F64.epsilon() * value.abs())

    traffic += plain.source(grid, index).abs()
    for side in Side.all {
      flow = expected.flow(index, side) else panic("the plain solver has no flow")
      flow_error = max(flow_error, (solved.flow(at.x, at.y, side) - flow).abs())
      if contact(grid, index, side)?.fixed_value is some(fixed_value) {
        traffic += flow.abs()
        levels.push(Precise(fixed_value))
      }
    }
  }

  Errors { value: share(value_error, range(levels)), flow: share(flow_error, traffic) }
}

fn range(levels: [Precise]) -> F64 {
  offsets = levels.map(level => level.minus(levels[0]).rounded)
  (offsets.max() else 0.0) - (offsets.min() else 0.0)
}

fn share(part: F64, whole: F64) -> F64 {
  if part == 0.0 { 0.0 } else { part / whole }
}
