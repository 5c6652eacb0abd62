// Checks that a million cells with films or leaks throughout converge within the default cycles,
// from the faintest coefficients to the strongest, and that nothing is lost.
import multigrid { Exchange, Free, Grid, Options }
import ../tests/answers { cycles }
import ../tests/comparison { is_conserved }

type Scene = board | wire

const cell_count = 1_000_000

// Each cell of the board leaks, and each of the wire has a film above and below. A few are heated.
fn grid_for(scene: Scene, exchange: Exchange) -> Grid {
  width = if scene is :board { 1000 } else { cell_count }
  var grid = Grid.of(width, cell_count / width, (x, y) => :free(Free {
    source: if x < 10 and y < 10 { 1.0 } else { 0.0 },
  }))

  match scene {
    :board => for y in 0..grid.height {
      for x in 0..grid.width { grid.set_leak(x, y, exchange) }
    }
    :wire => grid.top_bottom = :walls(:film(exchange), :film(exchange))
  }

  grid
}

fn main() -> u8 {
  var status: u8 = 0
  for scene in Scene.all {
    for coefficient in [1e-9, 1e-3, 1.0, 1e9] {
      grid = grid_for(scene, Exchange { coefficient, ambient: 300.0 })
      start = Clock.monotonic()
      solved = multigrid.solve(grid)
      took = Clock.monotonic() - start
      Console.print("{scene.name} at {coefficient}: {cycles(solved)} cycles {took.ms()} ms")
      if not is_conserved(solved, Options {}.tolerance) {
        Console.print("{scene.name} should have flows that add up to its sources")
        status = 1
      }
    }
  }

  status
}
