// Splits a grid's free cells into islands, which can be solved one at a time.
import graph { UnionFind }
import ./grid { Grid, Position, Side, faces_are_mutual, index_is_unique }

// An island is a set of free cells that flow can pass between without crossing a fixed cell.
pub data Islands {
  // Each island's cells. Both the islands and their cells are in reading order.
  members: List<List<Position>>,
  // For each free cell of the grid, which island it's on, and where it is among the members.
  numbers: List<u32>,
  ranks: List<u32>,
}

// Whether every member is a free cell whose number and rank say where it's listed. So no cell is
// listed twice.
pub spec fn lists_once(
  grid: Grid,
  members: [List<Position>],
  numbers: [u32],
  ranks: [u32],
) -> Bool {
  numbers.size == grid.cells.size
    and ranks.size == grid.cells.size
    and every number, cells in members {
      every rank, at in cells {
        grid.is_free(at)
          and numbers[grid.index_of(at)] == number
          and ranks[grid.index_of(at)] == rank
      }
    }
}

// Whether the cell at that index is where its number and rank say.
pub spec fn is_listed(
  grid: Grid,
  members: [List<Position>],
  numbers: [u32],
  ranks: [u32],
  index: Int,
) -> Bool {
  0 <= index < numbers.size
    and index < ranks.size
    and numbers[index] < members.size
    and ranks[index] < members[numbers[index]].size
    and grid.index_of(members[numbers[index]][ranks[index]]) == index
}

// Whether a labeling of the cells is the same on both sides of each face between free cells.
pub spec fn follows_flow<T: Exact + Equal>(grid: Grid, labels: [T]) -> Bool {
  labels.size == grid.cells.size and every at: Position {
    every side: Side {
      if grid.free_neighbor(at, side) is some(next) {
        labels[grid.index_of(at)] == labels[grid.index_of(next)]
      }
    }
  }
}

pub fn find(grid: Grid) -> Islands {
  claim lists_once(grid, result.members, result.numbers, result.ranks)
  claim every cells in result.members { cells.size > 0 }

  // No free cell is left out.
  claim every index, cell in grid.cells {
    if cell is :free(_) {
      is_listed(grid, result.members, result.numbers, result.ranks, index)
    }
  }

  // No flow passes from one island to another.
  claim follows_flow(grid, result.numbers)

  // No island could be split so that none passed between its parts.
  claim every parts: List<Bool> {
    if follows_flow(grid, parts) {
      every cells in result.members {
        every at in cells { parts[grid.index_of(at)] == parts[grid.index_of(cells[0])] }
      }
    }
  }

  firsts = first_cells(grid)
  var members = List<List<Position>>()
  var ranks = List.filled(grid.cells.size, u32(0))
  var numbers = List.filled(grid.cells.size, u32(0))
  for index, cell in grid.cells {
    invariant lists_once(grid, members, numbers, ranks)
    invariant every cells in members {
      every at in cells { grid.index_of(at) < index }
    }

    invariant every cells in members {
      cells.size > 0 and every at in cells { firsts[grid.index_of(at)] == grid.index_of(cells[0]) }
    }

    invariant every k in 0..index {
      if grid.cells[k] is :free(_) {
        is_listed(grid, members, numbers, ranks, k) and numbers[k] == numbers[firsts[k]]
      }
    }

    if cell is not :free(_) { continue }
    if firsts[index] == index {
      numbers[index] = u32(members.size)
      members.push([])
    } else {
      numbers[index] = numbers[firsts[index]]
    }

    edit cells = members[numbers[index]]
    ranks[index] = u32(cells.size)
    cells.push(grid.position_of(index))
  }

  Islands { members, numbers, ranks }
}

// For each free cell, the index of the first cell of its island.
fn first_cells(grid: Grid) -> List<Size> {
  claim result.size == grid.cells.size
  claim every index, first in result {
    first <= index
      and result[first] == first
      and if grid.cells[index] is :free(_) { grid.cells[first] is :free(_) }
  }

  claim follows_flow(grid, result)
  claim every parts: List<Bool> {
    if follows_flow(grid, parts) {
      every index, first in result { parts[first] == parts[index] }
    }
  }

  var sets = UnionFind.new()
  for index, cell in grid.cells {
    invariant every k in 0..index {
      is_joined(grid, sets, grid.position_of(k), :right)
        and is_joined(grid, sets, grid.position_of(k), :bottom)
    }

    invariant joins_no_more(grid, sets)
    invariant every k in 0..grid.cells.size { has_first(grid, sets, k) }

    if cell is not :free(_) { continue }

    // Every face between two cells is the right or bottom face of one of them.
    join(grid, index, :right, edit sets)
    join(grid, index, :bottom, edit sets)
  }

  prove every at: Position {
    every side: Side { is_joined(grid, sets, at, side) }
  } by {
    if grid.free_neighbor(at, side) is some(next) {
      index_is_unique(grid, at)
      index_is_unique(grid, next)
      faces_are_mutual(grid, at, side)
    }
  }

  sets.labels(grid.cells.size)
}

inline fn join(grid: Grid, index: Int, side: Side, edit sets: UnionFind) {
  :cell(next, _) = grid.face(grid.position_of(index), side) else return
  if grid.get(next.x, next.y) is :free(_) { _ = sets.union(index, grid.index_of(next)) }
}

// ### Words for the proof of `first_cells`

spec fn is_joined(grid: Grid, sets: UnionFind, at: Position, side: Side) -> Bool {
  if grid.free_neighbor(at, side) is some(next) {
    sets.smallest_in_set(grid.index_of(at)) == sets.smallest_in_set(grid.index_of(next))
  }
}

spec fn has_first(grid: Grid, sets: UnionFind, index: Int) -> Bool {
  first = sets.smallest_in_set(index)
  0 <= first <= index < grid.cells.size
    and sets.smallest_in_set(first) == first
    and if grid.cells[index] is :free(_) { grid.cells[first] is :free(_) }
}

// Whether each set keeps to one side of every split that no flow crosses.
spec fn joins_no_more(grid: Grid, sets: UnionFind) -> Bool {
  every parts: List<Bool> {
    if follows_flow(grid, parts) {
      every k in 0..grid.cells.size {
        0 <= sets.smallest_in_set(k) <= k and parts[sets.smallest_in_set(k)] == parts[k]
      }
    }
  }
}
