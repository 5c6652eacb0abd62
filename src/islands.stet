// Splits a grid's free cells into islands, which can be solved one at a time.
import graph { UnionFind }
import ./grid { Grid, Position, Side }

// An island is a set of free cells that flow can pass between without crossing a fixed cell.
pub data Islands {
  // Each island's cells. Both the islands and their cells are in reading order.
  members: List<List<Position>>,
  // For each free cell of the grid, where it is among its island's members.
  ranks: List<u32>,
}

pub fn find(grid: Grid) -> Islands {
  firsts = first_cells(grid)
  var members = List<List<Position>>()
  var ranks = List.filled(grid.cells.size, u32(0))
  var island_of = List.filled(grid.cells.size, u32(0))
  for index, cell in grid.cells {
    if cell is not :free(_) { continue }
    if firsts[index] == index {
      island_of[index] = u32(members.size)
      members.push([])
    }

    edit cells = members[island_of[firsts[index]]]
    ranks[index] = u32(cells.size)
    cells.push(grid.position_of(index))
  }

  Islands { members, ranks }
}

// For each free cell, the index of the first cell of its island.
fn first_cells(grid: Grid) -> List<Size> {
  var sets = UnionFind.new()
  for index, cell in grid.cells {
    if cell is not :free(_) { continue }

    // Every face between two cells is the right or bottom face of one of them.
    for side in [Side.right, :bottom] {
      :cell(next, _) = grid.face(grid.position_of(index), side) else continue
      if grid.get(next.x, next.y) is :free(_) { _ = sets.union(index, grid.index_of(next)) }
    }
  }

  sets.labels(grid.cells.size)
}
