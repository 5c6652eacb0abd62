// Harm that films, inflows and leaks must never do, on random grids.
import multigrid { Edges, Exchange, Free, Grid, Options, Side, Surface, solve_partial }
import random
import ./answers { answers_at }
import ./plain { contacts, surface_on }
import ./samples { positions, random_grid }

test "an ambient value behind a coefficient of 0 changes no bit of an answer" (seed: u32) {
  var rng = random.new(seed)
  grid = random_grid(edit rng, 10, 3.0, is_cooled: each(false, true))
  shut = Exchange { coefficient: 0.0, ambient: each(7.0, -F64.max_value()) }

  var covered = copy grid
  for index, at in positions(grid) {
    if (grid.leaks.get(at)?.coefficient else 0.0) == 0.0 { covered.set_leak(at.x, at.y, shut) }
    for side in Side.all {
      surface = surface_on(grid, index, side) else continue
      if surface is :insulated or (surface is :film(film) and film.coefficient == 0.0) {
        covered.set_surface(at.x, at.y, side, :film(shut))
      }
    }
  }

  (before, after) = (solve_partial(grid), solve_partial(covered))
  expect after.islands == before.islands
  for at in positions(grid) { expect answers_at(after, at) == answers_at(before, at) }
}

test "without sources, nothing gets hotter or colder than all that's around it" (seed: u32) {
  var rng = random.new(seed)
  var grid = random_grid(edit rng, 10, 18.0, is_cooled: true)
  var around: List<F64> = [0.0]  // That's the level of an insulated island.
  for index, at in positions(grid) {
    :free(free) = grid.get(at.x, at.y) else continue
    grid.set(at.x, at.y, :free(Free { ..free, source: 0.0 }))
    around.append(contacts(grid, index).filter_map(other => other.fixed_value))
    for side in Side.all {
      if surface_on(grid, index, side) is some(:inflow(_)) {
        grid.set_surface(at.x, at.y, side, :insulated)
      }
    }
  }

  around.sort_by(value => value)
  (coldest, hottest) = (around[0], around[around.size - 1])
  slack = 10.0 * Options {}.tolerance * (hottest - coldest)
  solved = multigrid.solve(grid)
  for at in solved.islands.flat_map(island => island.cells) {
    on_surfaces = Side.all.filter_map(side => solved.surface_value(at.x, at.y, side))
    for value in on_surfaces + [solved.value(at.x, at.y) else panic("it converged")] {
      expect coldest - slack <= value <= hottest + slack
    }
  }
}

test "no surroundings at all cause a panic, or an answer that isn't finite" (
  conductivities: [F64; 3],
  leaks: [Exchange?; 3],
  left_right: Edges,
  outline: Surface,
) {
  var grid = Grid.filled(2, 2, :inactive)
  for index, at in positions(grid)[..3] {
    grid.set(at.x, at.y, :free(Free { conductivity: conductivities[index].abs() }))
    grid.set_leak(at.x, at.y, leaks[index].map(leak => Exchange {
      ..leak,
      coefficient: leak.coefficient.abs(),
    }))
  }

  grid.left_right = left_right
  grid.outline = outline
  solved = solve_partial(grid) catch _ { return }
  for at in positions(grid) {
    expect answers_at(solved, at)
      .all(answer => answer.map(bits => F64.from_bits(bits).is_finite()) else true)
  }
}
