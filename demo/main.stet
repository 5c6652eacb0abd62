// Finds the temperature of a steel plate that has a hot pipe through it, a slot, a copper strip and
// a cold right edge. A heated disc in a cutout touches nothing, so it can never settle.
import multigrid { Cell, Fixed, Free, Grid, Position, Solution }

// In watts per meter and kelvin, so flows are in watts for each meter of the plate's thickness.
const steel = 50.0
const copper = 400.0

fn is_within(radius: F64, x: Int, y: Int) -> Bool { F64(x).hypot(F64(y)) < radius }

fn is_pipe(x: Int, y: Int) -> Bool { is_within(4.5, x - 10, y - 16) }

fn cell_at(x: Int, y: Int) -> Cell {
  if is_pipe(x, y) { return :fixed(Fixed { value: 100.0, conductivity: steel }) }
  if is_within(3.5, x - 46, y - 10) { return :free(Free { conductivity: steel, source: 2.0 }) }
  if is_within(7.5, x - 46, y - 10) or (24 <= x < 27 and y < 22) { return :inactive }
  :free(Free { conductivity: if 20 <= x < 50 and y >= 28 { copper } else { steel } })
}

// Shows the tens of degrees. A character is twice as tall as it's wide, so every other row is left
// out.
fn draw(solved: Solution) {
  for y in 0..solved.grid.height by 2 {
    var row = ""
    for x in 0..solved.grid.width {
      row.add(match solved.grid.get(x, y) {
        :inactive => " "
        :fixed(_) => "@"
        :free(_) => if solved.value(x, y) is some(degrees) {
          "{(degrees / 10.0).floor()}"
        } else {
          "?"
        }
      })
    }

    Console.print(row)
  }
}

fn main() {
  var plate = Grid.of(64, 32, cell_at)
  plate.left_right = :walls(:insulated, :fixed(20.0))

  // `solve` would fail because of the disc. This carries on, so each island has to be looked at.
  solved = multigrid.solve_partial(plate)
  draw(solved)
  for island in solved.islands {
    Console.print(
      "An island of {island.cells.size} cells " + match island.outcome {
        :converged => "converged in {island.residuals.size - 1} cycles."
        :unsolvable => "is unsolvable: it gains {island.net_source} W/m, and can't lose it."
        :out_of_cycles | :out_of_range => "didn't converge."
      }
    )
  }

  var pipe = List<Position>()
  for y in 0..plate.height {
    for x in 0..plate.width {
      if is_pipe(x, y) { pipe.push(Position { x, y }) }
    }
  }

  Console.print("The pipe gives off {solved.flow_out_of(pipe).to_fixed(2)} W/m.")
  Console.print("The right edge takes {solved.flow_across(:right).to_fixed(2)} W/m.")
}
