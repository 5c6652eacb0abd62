// Grids whose conductivities are far apart.
import multigrid { Free, Grid, solve_partial }
import ./comparison { errors_on }
import ./plain { solve_plainly }

// G is a good conductor and p a poor one. + and - are good ones with a source of 1 and -1.
fn two_materials(rows: [Str]) -> Grid {
  Grid.of(rows[0].size, rows.size, (x, y) => match rows[y][x] {
    '#' => :inactive
    'p' => :free(Free { conductivity: 1e-10 })
    '+' => :free(Free { conductivity: 1e10, source: 1.0 })
    '-' => :free(Free { conductivity: 1e10, source: -1.0 })
    else => :free(Free { conductivity: 1e10 })
  })
}

test "sources that cancel don't let a region pass as converged at the wrong level" {
  // This was once called converged while it was 29% off.
  var grid = two_materials(["GGp", "G#p", "ppp", "#G-", "G+#"])
  grid.left_right = :wraparound
  solved = solve_partial(grid)
  errors = errors_on(solved.islands[0].cells, solved, solve_plainly(grid))
  expect solved.islands[0].outcome == :out_of_cycles or errors.value < 1e-7
}
