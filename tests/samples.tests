// Random grids, for the tests in this folder.
import multigrid { Edges, Exchange, Fixed, Free, Grid, Position, Side, Surface }
import random { Rng }
import ./plain { surface_on }

fn held_or_insulated(edit rng: Rng) -> Surface {
  if rng.chance(0.25) { :fixed(rng.normal()) } else { :insulated }
}

fn random_edges(edit rng: Rng) -> Edges {
  if rng.chance(0.4) {
    :wraparound
  } else {
    :walls(held_or_insulated(edit rng), held_or_insulated(edit rng))
  }
}

// Conductivities span `decades` powers of ten, and a few are 0. Sources are whole numbers, so that
// an insulated island often balances.
pub fn random_grid(
  edit rng: Rng,
  longest_side: Int,
  decades: F64,
  is_cooled: Bool = false,
) -> Grid {
  inactive_share = 0.5 * rng.float()
  fixed_share = if rng.chance(0.5) { 0.0 } else { 0.3 * rng.float() }
  var grid = Grid.of(rng.between(1, longest_side), rng.between(1, longest_side), (_, _) => {
    conductivity = if rng.chance(0.03) { 0.0 } else { F64(10).pow(decades * (rng.float() - 0.5)) }
    if rng.chance(inactive_share) { return :inactive }
    if rng.chance(fixed_share) { return :fixed(Fixed { value: rng.normal(), conductivity }) }
    :free(Free {
      conductivity,
      source: if rng.chance(0.3) { F64(rng.between(-1, 1)) } else { 0.0 },
    })
  })

  grid.left_right = random_edges(edit rng)
  grid.top_bottom = random_edges(edit rng)
  if is_cooled { add_surroundings(edit grid, edit rng, decades) }
  grid
}

// Coefficients span as much as conductivities do, and more of them are 0.
fn random_exchange(edit rng: Rng, decades: F64) -> Exchange {
  coefficient = if rng.chance(0.3) { 0.0 } else { F64(10).pow(decades * (rng.float() - 0.5)) }
  Exchange { coefficient, ambient: rng.normal() }
}

pub fn random_surface(edit rng: Rng, decades: F64) -> Surface {
  if rng.chance(0.25) { return :inflow(F64(rng.between(-1, 1))) }
  if rng.chance(0.4) {
    :film(random_exchange(edit rng, decades))
  } else {
    held_or_insulated(edit rng)
  }
}

fn add_surroundings(edit grid: Grid, edit rng: Rng, decades: F64) {
  if rng.chance(0.5) { grid.outline = random_surface(edit rng, decades) }
  if grid.left_right is :walls(_, _) {
    grid.left_right = :walls(random_surface(edit rng, decades), random_surface(edit rng, decades))
  }

  if grid.top_bottom is :walls(_, _) {
    grid.top_bottom = :walls(random_surface(edit rng, decades), random_surface(edit rng, decades))
  }

  single_share = if rng.chance(0.5) { 0.0 } else { 0.3 * rng.float() }
  leak_share = [0.0, 0.0, 0.2 * rng.float(), 1.0][rng.below(4)]
  for index, at in positions(grid) {
    if rng.chance(leak_share) {
      grid.set_leak(at.x, at.y, random_exchange(edit rng, decades))
    }

    for side in Side.all {
      if surface_on(grid, index, side) is not none and rng.chance(single_share) {
        grid.set_surface(at.x, at.y, side, random_surface(edit rng, decades))
      }
    }
  }
}

pub fn same(number: F64) -> F64 { number }

// The same grid with other numbers. `conductance` changes its conductivities and coefficients,
// `value` its fixed, held and ambient values, and `source` its sources and inflows.
pub fn changed(
  grid: Grid,
  conductance: fn(F64) -> F64 = same,
  value: fn(F64) -> F64 = same,
  source: fn(F64) -> F64 = same,
) -> Grid {
  var other = with_surfaces(grid, surface => match surface {
    :insulated => :insulated
    :fixed(held) => :fixed(value(held))
    :film(film) => :film(changed_exchange(film, conductance, value))
    :inflow(amount) => :inflow(source(amount))
  })

  for at in positions(grid) {
    other.set(at.x, at.y, match grid.get(at.x, at.y) {
      :inactive => :inactive
      :fixed(fixed) =>
        :fixed(Fixed { value: value(fixed.value), conductivity: conductance(fixed.conductivity) })
      :free(free) =>
        :free(Free { conductivity: conductance(free.conductivity), source: source(free.source) })
    })
  }

  for at, leak in grid.leaks {
    other.set_leak(at.x, at.y, changed_exchange(leak, conductance, value))
  }

  other
}

fn changed_exchange(was: Exchange, conductance: fn(F64) -> F64, value: fn(F64) -> F64) -> Exchange {
  Exchange { coefficient: conductance(was.coefficient), ambient: value(was.ambient) }
}

// Changes the surface of each wall, the outline and each single side.
fn with_surfaces(grid: Grid, change: fn(Surface) -> Surface) -> Grid {
  var other = copy grid
  if grid.left_right is :walls(left, right) {
    other.left_right = :walls(change(left), change(right))
  }

  if grid.top_bottom is :walls(top, bottom) {
    other.top_bottom = :walls(change(top), change(bottom))
  }

  other.outline = change(grid.outline)
  for (at, side), own in grid.surfaces { other.set_surface(at.x, at.y, side, change(own)) }
  other
}

pub type Flaw = noisy | unrelated | offset | spiked | patchy

// A guess that is the answer with a flaw, whose size is any of `decades` powers of ten around 1.
pub fn flawed(answer: [F64?], flaw: Flaw, decades: F64, edit rng: Rng) -> List<F64?> {
  scale = F64(10).pow(decades * (rng.float() - 0.5))
  answer.map(entry => {
    (value, noise) = (entry else 0.0, scale * (2.0 * rng.float() - 1.0))
    match flaw {
      :noisy => some(value + noise)
      :unrelated => some(noise)
      :offset => some(value + scale)
      :spiked => if rng.chance(0.1) { some(noise) } else { entry }
      :patchy => if rng.chance(0.5) { none } else { some(value + noise) }
    }
  })
}

pub fn positions(grid: Grid) -> List<Position> {
  List.filled_by(grid.cells.size, i => Position { x: i % grid.width, y: i / grid.width })
}
