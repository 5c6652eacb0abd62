// Random grids that are right at README.md's limit on contrast.
import multigrid { Exchange, Fixed, Free, Grid }
import random { Rng }

type Material = even | layers | checks | ramp | noise | specks
type Ties = held_ends | fixed_cells | end_films | side_films | leaks | inflows

fn most_contrast(cells: Int) -> F64 { min(1e15, 1e23 / F64(cells * cells)) }

// The poorest conductivity is 1, and so is each coefficient.
pub fn grid_at_limit(width: Int, height: Int, edit rng: Rng) -> Grid {
  contrast = most_contrast(width * height)
  material = Material.all[rng.below(Material.all.size)]
  period = [1, 3, 10, width.ceil_div(2)][rng.below(4)]

  // It's a whole number, since the plain solver has to add it to an inflow without rounding.
  strength = if rng.chance(0.5) { 0.0 } else { contrast.pow(rng.float()).round() }
  var grid = Grid.of(width, height, (x, y) => {
    power = match material {
      :even => 1.0
      :layers => F64(x / period % 2)
      :checks => F64((x / period + y / period) % 2)
      :ramp => F64(x) / F64(width)
      :noise => rng.float()
      :specks => rng.float().round()
    }

    source = if x == 0 { strength } else if x == width - 1 { -strength } else { 0.0 }
    :free(Free { conductivity: contrast.pow(power), source })
  })

  (low, high) = [(0.0, 1.0), (15.0, 16.0), (300.0, 301.0), (300.0, 300.0 + 1e-13)][rng.below(4)]
  tie(edit grid, Ties.all[rng.below(Ties.all.size)], low, high)
  grid
}

fn tie(edit grid: Grid, ties: Ties, low: F64, high: F64) {
  cold = Exchange { coefficient: 1.0, ambient: low }
  warm = Exchange { coefficient: 1.0, ambient: high }
  match ties {
    :held_ends => grid.left_right = :walls(:fixed(low), :fixed(high))
    :fixed_cells => {
      grid.set(0, 0, :fixed(Fixed { value: low }))
      grid.set(grid.width - 1, 0, :fixed(Fixed { value: high }))
    }
    :end_films => grid.left_right = :walls(:film(cold), :film(warm))
    :side_films => grid.top_bottom = :walls(:film(cold), :film(warm))
    :leaks => for y in 0..grid.height {
      for x in 0..grid.width {
        grid.set_leak(x, y, if 3 * x < grid.width { warm } else { cold })
      }
    }
    :inflows => grid.left_right = :walls(:inflow(1.0), :inflow(-1.0))
  }
}
