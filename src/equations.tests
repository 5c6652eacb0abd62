import ./pictures { drawn, first_island }

test "each face is one link or one anchor" {
  var grid = drawn([".+7", "#-#"])
  grid.left_right = :walls(:fixed(3.0), :fixed(4.0))
  island = first_island(grid)
  expect island.sources.amounts() == [0.0, 1.0, -1.0] and island.network.grounds == [2.0, 1.0, 0.0]
  expect island.network.links
    == [Link { from: 0, to: 1, conductance: 1.0 }, Link { from: 1, to: 2, conductance: 1.0 }]
  expect island.anchors == [
    Anchor { node: 0, value: 3.0, conductance: 2.0 },
    Anchor { node: 1, value: 7.0, conductance: 1.0 },
  ]
}

test "two cells that also meet around the edge are linked twice" {
  var grid = drawn([".."])
  grid.left_right = :wraparound
  expect first_island(grid).network.links.size == 2
}
