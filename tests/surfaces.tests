// Films, inflows and held values on the sides that face a wall or an inactive cell.
import multigrid { Solution, solve }
import ../src/pictures { drawn, film }
import ./comparison { has_field }

test "a bar between two films" {
  var grid = drawn([".."])
  grid.left_right = :walls(film(2.0, 90.0), film(0.5, 0.0))
  solved = solve(grid)
  expect has_field(solved, [70.0, 50.0]) and not solved.islands[0].is_insulated
  expect solved.flow_across(:left).is_near(-20.0, 1e-6)
  expect solved.flow_across(:right).is_near(20.0, 1e-6)
}
