import ./grid { Free }
import ./pictures { drawn }

// Draws each island's cells with a letter of its own.
fn lettered(grid: Grid) -> List<Text> {
  var marks = List.filled(grid.cells.size, u8(' '))
  islands = find(grid)
  for number, cells in islands.members {
    for rank, at in cells {
      marks[grid.index_of(at)] = u8('a' + number)
      expect islands.ranks[grid.index_of(at)] == rank
    }
  }

  marks.chunks(grid.width).map(row => row.utf8_lossy())
}

test "inactive and fixed cells both part islands, and corners don't join them" {
  expect lettered(drawn([".#.5.", "#..5."])) == ["a b c", " bb c"]
}

test "arms that only meet further down are one island" {
  expect lettered(drawn([".#.#.", ".#...", "...##"])) == ["a a a", "a aaa", "aaa  "]
}

test "a wraparound edge joins islands" {
  var grid = drawn([".#.", "###", ".#."])
  expect lettered(grid) == ["a b", "   ", "c d"]
  grid.left_right = :wraparound
  expect lettered(grid) == ["a a", "   ", "b b"]
  grid.top_bottom = :wraparound
  expect lettered(grid) == ["a a", "   ", "a a"]
}

test "a cell that doesn't conduct is an island by itself" {
  var grid = drawn(["....."])
  grid.set(2, 0, :free(Free { conductivity: 0.0 }))
  expect lettered(grid) == ["aabcc"]
}

expect find(Grid.filled(0, 3, :inactive)).members.is_empty()
