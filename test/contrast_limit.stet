// Checks that large grids converge right up to README.md's limit on contrast.
import multigrid { Free, Grid, solve }
import random
import ../tests/answers { cycles }
import ../tests/extremes { grid_at_limit }

// README.md's examples of its limit, as cells and contrast.
const examples: [(Int, F64)] = [(10_000, 1e15), (100_000, 1e13), (1_000_000, 1e11)]

// Layers of ten cells, between walls that are 1 apart.
fn strip(cells: Int, contrast: F64, level: F64) -> Grid {
  var grid = Grid.of(cells, 1, (x, _) => :free(Free {
    conductivity: if x / 10 % 2 == 0 { 1.0 } else { contrast },
  }))

  grid.left_right = :walls(:fixed(level), :fixed(level + 1.0))
  grid
}

fn main() -> u8 {
  var status: u8 = 0
  for (cells, contrast) in examples + [(100_000, 1e12)] {
    for level in [0.0, 300.0] {
      solved = solve(strip(cells, contrast, level))
      Console.print("a strip of {cells} at {contrast}: {cycles(solved)} cycles")
      flow = 2.0 / F64(cells)
      if not solved.flow_across(:left).is_near(flow, 1e-7 * flow) {
        Console.print("it should pass a flow of {flow}")
        status = 1
      }
    }
  }

  // `solve` fails unless these converge.
  var wire = Grid.filled(1_000_000, 1, :free(Free {})), rng = random.new(1)
  wire.left_right = :walls(:fixed(300.0), :fixed(300.0 + 1e-11))
  Console.print("a nearly level wire: {cycles(solve(wire))} cycles")
  for (width, height) in [(100_000, 1), (25_000, 4), (300, 300)] {
    counts = List.filled_by(12, _ => cycles(solve(grid_at_limit(width, height, edit rng))))
    Console.print("{width} by {height} at random: {counts} cycles")
  }

  status
}
