// A slow, plain solver to compare with. It shares the package's data types, and none of its code.
import multigrid { Cell, Edge, Edges, Grid, Position }

// Another cell, or a fixed edge if `cell` is none.
data Contact { cell: Int?, edge_value: F64 = 0.0, resistance: F64 }

fn conductivity(cell: Cell) -> F64 {
  match cell {
    :inactive => 0.0
    :free(free) => free.conductivity
    :fixed(fixed) => fixed.conductivity
  }
}

// A step of (dx, dy) crosses half of this cell, and then half of the next or none of an edge.
fn contact(grid: Grid, index: Int, dx: Int, dy: Int) -> Contact? {
  if conductivity(grid.cells[index]) == 0.0 { return none }
  half = 0.5 / conductivity(grid.cells[index])
  (x, y) = (index % grid.width + dx, index / grid.width + dy)
  is_outside = x < 0 or y < 0 or x == grid.width or y == grid.height
  edges: Edges = if dx != 0 { grid.left_right } else { grid.top_bottom }
  if is_outside and edges is :walls(first, second) {
    edge: Edge = if dx + dy < 0 { first } else { second }
    :fixed(edge_value) = edge else return none
    return Contact { cell: none, edge_value, resistance: half }
  }

  other = y.floor_mod(grid.height) * grid.width + x.floor_mod(grid.width)
  if conductivity(grid.cells[other]) == 0.0 { return none }
  Contact { cell: other, resistance: half + 0.5 / conductivity(grid.cells[other]) }
}

fn contacts(grid: Grid, index: Int) -> List<Contact> {
  [(-1, 0), (1, 0), (0, -1), (0, 1)].filter_map(((dx, dy)) => contact(grid, index, dx, dy))
}

pub data PlainIsland { cells: List<Position>, is_insulated: Bool, is_solvable: Bool }
pub data PlainSolution { field: List<F64?>, islands: List<PlainIsland> }

// The sources have to be numbers that add up without rounding.
pub fn solve_plainly(grid: Grid) -> PlainSolution {
  var field = List.filled<F64?>(grid.cells.size, none), islands = List<PlainIsland>()
  var seen = Set<Int>()
  for index, cell in grid.cells {
    if cell is :fixed(fixed) { field[index] = fixed.value }
    if cell is not :free(_) or seen.has(index) { continue }

    members = flood(grid, index)
    seen.extend(members)
    is_insulated = members.all(
      member => contacts(grid, member).all(other => other.cell is some(i) and members.has(i))
    )
    var net = 0.0
    for member in members { net += source(grid, member) }
    is_solvable = not is_insulated or net == 0.0
    if is_solvable {
      for row, value in eliminate(matrix(grid, members, is_insulated)) {
        field[members[row]] = value
      }
    }

    cells = members.map(member => Position { x: member % grid.width, y: member / grid.width })
    islands.push(PlainIsland { cells, is_insulated, is_solvable })
  }

  PlainSolution { field, islands }
}

fn source(grid: Grid, index: Int) -> F64 {
  if grid.cells[index] is :free(free) { free.source } else { 0.0 }
}

fn flood(grid: Grid, start: Int) -> List<Int> {
  var members: List<Int> = [start], done = 0
  while done < members.size {
    for other in contacts(grid, members[done]) {
      if other.cell is some(next) and grid.cells[next] is :free(_) { members.push_unique(next) }
    }

    done += 1
  }

  members.sorted()
}

// One row for each cell, with its right-hand side last.
fn matrix(grid: Grid, members: [Int], is_insulated: Bool) -> List<List<F64>> {
  size = members.size
  var rows = List.filled(size, List.filled(size + 1, 0.0))
  for row, member in members {
    rows[row][size] = source(grid, member)
    for other in contacts(grid, member) {
      rows[row][row] += 1.0 / other.resistance
      if other.cell is some(next) and members.find(next) is some(column) {
        rows[row][column] -= 1.0 / other.resistance
      } else if other.cell is some(next) and grid.cells[next] is :fixed(fixed) {
        rows[row][size] += fixed.value / other.resistance
      } else {
        rows[row][size] += other.edge_value / other.resistance
      }
    }
  }

  // One of an insulated island's rows follows from the rest, so it says that the mean is 0 instead.
  if is_insulated { rows[size - 1] = List.filled(size, 1.0) + [0.0] }
  rows
}

// Gauss-Jordan elimination. These matrices need no pivoting.
fn eliminate(take rows: List<List<F64>>) -> List<F64> {
  size = rows.size
  for pivot in 0..size {
    for row in 0..size {
      if row == pivot or rows[row][pivot] == 0.0 { continue }
      factor = rows[row][pivot] / rows[pivot][pivot]
      for column in pivot..=size { rows[row][column] -= factor * rows[pivot][column] }
    }
  }

  List.filled_by(size, row => rows[row][size] / rows[row][row])
}
