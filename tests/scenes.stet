// Large, awkward grids, for the scripts in test/.
import multigrid { Cell, Exchange, Fixed, Free, Grid }
import random { Rng }

// These limits are for a side of 700. At another, a scene may rightly take a few more cycles.
pub table Scene | most_cycles: Int {
  plate         | 22
  torus         | 22
  snake         | 48
  comb          | 26
  sponge        | 50
  inclusions    | 24
  layers        | 48
  noise         | 52
  wild          | 75
  scratches     | 26
  specks        | 1
  sieve         | 38
  patches       | 32
  conduit       | 30
}

fn material(conductivity: F64, source: F64 = 0.0) -> Cell { :free(Free { conductivity, source }) }

fn cell_at(scene: Scene, side: Int, x: Int, y: Int, edit rng: Rng) -> Cell {
  match scene {
    :plate => material(1.0)
    // It's insulated, with sources in one half and sinks in the other.
    :torus => material(1.0, F64((2 * x + 1 - side).sign()))
    // A single winding corridor, one cell wide.
    :snake => if y % 2 == 0 or x == (if y % 4 == 1 { side - 2 } else { 1 }) {
      if x == 0 or x == side - 1 { :inactive } else { material(1.0, 1.0) }
    } else {
      :inactive
    }
    :comb => if x % 5 == 4 and y < side - 3 { :inactive } else { material(1.0, 1.0) }
    // So many cells are missing that the rest barely hang together.
    :sponge => if rng.chance(0.4) { :inactive } else { material(1.0) }
    :inclusions => material(if x % 23 > 5 and y % 17 > 3 { 1e12 } else { 1.0 })
    :layers => material(if (x + y / 3) % 3 == 0 { 1e-6 } else { 1.0 })
    // Each cell has its own conductivity, over 6 or 20 powers of ten.
    :noise => material(F64(10).pow(6.0 * rng.float()))
    :wild => material(F64(10).pow(20.0 * rng.float()))
    // Holes to fill in a picture.
    :scratches => if (x + 2 * y) % 97 < 40 {
      material(1.0)
    } else {
      :fixed(Fixed { value: rng.float() })
    }
    // It's full of holes, whose rims have a faint film.
    :sieve => if x % 3 == 1 and y % 3 == 1 { :inactive } else { material(1.0, rng.float()) }
    // Some cells leak, with coefficients over 18 powers of ten.
    :patches => material(F64(10).pow(2.0 * rng.float()), 1.0)
    // It's insulated, and flow enters at one wall and leaves at the other.
    :conduit => material(F64(10).pow(2.0 * rng.float()))
    // Every free cell is an island.
    :specks => if (x + y) % 2 == 0 { material(1.0) } else { :fixed(Fixed { value: rng.float() }) }
  }
}

pub fn grid_for(scene: Scene, side: Int) -> Grid {
  var rng = random.new(1)
  var grid = Grid.of(side, side, (x, y) => cell_at(scene, side, x, y, edit rng))
  if scene is :torus {
    grid.left_right = :wraparound
    grid.top_bottom = :wraparound
  } else if scene is :snake {
    grid.set(1, 0, :fixed(Fixed { value: 0.0 }))
  } else if scene is :sieve {
    grid.outline = :film(Exchange { coefficient: 1e-6, ambient: 300.0 })
  } else if scene is :patches {
    for _ in 0..side * side / 100 {
      leak = Exchange {
        coefficient: F64(10).pow(18.0 * rng.float() - 9.0),
        ambient: 300.0 + rng.float(),
      }

      grid.set_leak(rng.below(side), rng.below(side), leak)
    }
  } else if scene is :conduit {
    grid.left_right = :walls(:inflow(1.0), :inflow(-1.0))
  } else {
    grid.left_right = :walls(:fixed(301.0), :fixed(300.0))
  }

  grid
}
