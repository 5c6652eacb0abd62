// Grids whose conductivities are far apart.
import math
import multigrid { Fixed, Free, Grid, Options, solve, solve_partial }
import random
import ./comparison { errors_on }
import ./extremes { grid_at_limit }
import ./nearness { is_about }
import ./plain { solve_plainly }
import ./samples { changed, random_grid }

// G is a good conductor and p a poor one. + and - are good ones with a source of 1 and -1.
fn two_materials(rows: [Str]) -> Grid {
  Grid.of(rows[0].size, rows.size, (x, y) => match rows[y][x] {
    '#' => :inactive
    'p' => :free(Free { conductivity: 1e-10 })
    '+' => :free(Free { conductivity: 1e10, source: 1.0 })
    '-' => :free(Free { conductivity: 1e10, source: -1.0 })
    else => :free(Free { conductivity: 1e10 })
  })
}

// Makes each conductivity that isn't 0 one of two, which are `contrast` apart.
fn sharpened(grid: Grid, contrast: F64) -> Grid {
  root = contrast.sqrt()
  changed(grid, conductance: was => if was > 1.0 { root } else { was.sign() / root })
}

data Count { solvable: Int = 0, converged: Int = 0 }

// Expects each island that's called converged to have the plain solver's values and flows.
fn Count.compare(edit self, grid: Grid) {
  solved = solve_partial(grid)
  expected = solve_plainly(grid)
  expect solved.islands.map(island => island.cells) == expected.islands.map(island => island.cells)
  for number, island in solved.islands {
    expect (island.outcome is :unsolvable) == not expected.islands[number].is_solvable
    if island.outcome is :unsolvable { continue }

    @solvable += 1
    expect island.outcome.has_values()
    if island.outcome is :converged {
      @converged += 1
      expect errors_on(island.cells, solved, expected).are_within(Options {}.tolerance)
    }
  }
}

test "conductivities spread over 20 powers of ten converge to the right answer" (seed: u32) {
  var rng = random.new(seed), count = Count {}
  count.compare(random_grid(edit rng, 24, 20.0, is_cooled: each(false, true)))
  expect count.converged == count.solvable
}

test "two materials that are 1e12 apart converge to the right answer" (seed: u32) {
  var rng = random.new(seed), count = Count {}
  count.compare(sharpened(random_grid(edit rng, 24, 1.0), 1e12))
  expect count.converged == count.solvable
}

test "a conductor whose own sources cancel settles behind any poor one" (seed: u32) {
  var rng = random.new(seed), count = Count {}
  poor = F64(10).pow(-16.0 * rng.float())
  var grid = Grid.of(6, 6, (x, _) => :free(Free {
    conductivity: (0.5 + rng.float()) * if x < 2 { poor } else { 1.0 },
  }))

  source = rng.normal()
  grid.set(rng.between(2, 5), rng.between(0, 2), :free(Free { source }))
  grid.set(rng.between(2, 5), rng.between(3, 5), :free(Free { source: -source }))
  grid.left_right = :walls(each(:insulated, :fixed(0.0)), :insulated)
  count.compare(grid)
  expect count.converged == 1
}

test "values are as right as the tolerance says, however many share a bottleneck" (seed: u32) {
  var rng = random.new(seed)
  (width, height) = each((400, 1), (60, 3), (12, 12))
  poor = F64(10).pow(-4.0 - 8.0 * rng.float())
  source = poor * rng.normal() / F64(width * width)
  good_width = rng.between(1, 4)

  // The flow through the good columns dwarfs that through the rest.
  var grid = Grid.of(
    width,
    height,
    (x, _) => :free(
      if x < good_width {
        Free { source: rng.normal() }
      } else {
        Free { conductivity: poor, source }
      }
    ),
  )

  grid.left_right = :walls(:fixed(0.0), :insulated)
  tolerance = F64(10).pow(-2.0 - 6.0 * rng.float())
  solved = solve(grid, Options { tolerance })
  expect errors_on(solved.islands[0].cells, solved, solve_plainly(grid)).are_within(tolerance)
}

test "nothing flows into a dead end, whatever remainder the sources are forgiven" (seed: u32) {
  var rng = random.new(seed)
  var sources = List.filled_by(rng.between(1, 6), _ => rng.normal())
  sources.push(each(0.0, 1e-13, 1e-3) * sources[0] - math.sum(sources))

  // The dead end is a poor conductor, and then the island's best.
  cells = sources.map(source => Free { source })
    + [F64(10).pow(-16.0 * rng.float()), 2.0, 2.0].map(conductivity => Free { conductivity })
  grid = Grid.of(cells.size, 1, (x, _) => :free(cells[x]))
  field = solve(grid, Options { balance_tolerance: 1e-2 }).field().filter_map(value => value)
  range = (field.max() else 0.0) - (field.min() else 0.0)
  expect field[cells.size - 1].is_near(field[sources.size - 1], 1e-7 * range)
}

test "strips, plates and faint films all converge at README.md's limit" (seed: u32) {
  var rng = random.new(seed), count = Count {}
  (longest, height) = each((8, 1), (2000, 1), (100, 4), (16, 16))
  count.compare(grid_at_limit(rng.between(3, longest), height, edit rng))
  expect count.converged == 1
}

// Here a few islands need more digits than the solver keeps, as README.md says.
test "at contrasts of 1e20, 99 in 100 islands converge, and none wrongly" {
  is_sharp = each(false, true)
  var rng = random.new(1), count = Count {}
  for longest_side in List.filled(1500, 5) + List.filled(30, 24) {
    grid = random_grid(edit rng, longest_side, 20.0)
    count.compare(if is_sharp { sharpened(grid, 1e20) } else { grid })
  }

  expect count.solvable > 1000 and 100 * count.converged >= 99 * count.solvable
}

// Whether 32 digits are enough for an island with these values to reach the default tolerance. A
// good conductor's drops are about the range over the contrast, each value is rounded in its 32nd
// digit, and the residual adds that up over the cells. So it can't fall below about 1e-32 times
// contrast × cells × largest value / range, and this keeps that to a tenth of the tolerance.
//
// Long strips and faint films need more digits than that, so README.md promises less.
fn has_enough_digits(values: [F64], contrast: F64) -> Bool {
  (some(lowest), some(highest)) = (values.min(), values.max()) else panic("it has no values")
  contrast * F64(values.size) * max(-lowest, highest) <= 1e23 * (highest - lowest)
}

test "a small island converges well beyond README.md's limit, as long as its digits last" (
  seed: u32,
) {
  var rng = random.new(seed)
  contrast = each(1e16, 1e20)
  solved = solve_partial(sharpened(random_grid(edit rng, each(5, 24), 1.0), contrast))
  for island in solved.islands {
    if island.outcome is :unsolvable { continue }

    values = island.cells.filter_map(at => solved.value(at.x, at.y))
    expect values.all(value => value.is_finite())
    if has_enough_digits(values, contrast) { expect island.outcome == :converged }
  }
}

test "a plate with inclusions converges that far beyond it too" {
  (contrast, base) = each((1e20, 0.0), (3e17, 300.0))
  var grid = Grid.of(32, 32, (x, y) => :free(Free {
    conductivity: if x % 23 > 5 and y % 17 > 3 { contrast } else { 1.0 },
  }))

  grid.left_right = :walls(:fixed(base + 1.0), :fixed(base))
  var count = Count {}
  count.compare(grid)
  expect count.converged == 1
}

test "sources that cancel don't let a region pass as converged at the wrong level" {
  // This was once called converged while it was 29% off.
  var grid = two_materials(["GGp", "G#p", "ppp", "#G-", "G+#"])
  grid.left_right = :wraparound
  solved = solve_partial(grid)
  errors = errors_on(solved.islands[0].cells, solved, solve_plainly(grid))
  expect solved.islands[0].outcome == :converged and errors.value < 1e-7
}

test "a source and a sink in a good conductor settle inside a poor one" {
  poor = each(1e-8, 1e-12, 1e-16)
  var grid = Grid.of(40, 40, (x, y) => :free(Free {
    conductivity: if 10 <= x < 30 and 10 <= y < 30 { 1.0 } else { poor },
  }))

  grid.set(12, 13, :free(Free { source: 1.0 }))
  grid.set(25, 22, :free(Free { source: -1.0 }))
  grid.left_right = :walls(:fixed(0.0), :fixed(0.0))
  var count = Count {}
  count.compare(grid)
  expect count.converged == 1
}

test "what rounding leaves of the sources doesn't pass into a dead end" {
  conductivities = [1.0, 1.0, 1.0, each(1e-10, 1e-16), 2.0, 2.0]
  sources = [0.1, 0.2, -0.3, 0.0, 0.0, 0.0]
  solved = solve(Grid.of(6, 1, (x, _) => :free(Free {
    conductivity: conductivities[x],
    source: sources[x],
  })))

  expect is_about(solved.value(5, 0), -0.7 / 6.0, 1e-8)
}

test "a wide, poor conductor isn't called converged while its level is off" {
  // A strip of good conductor carries nearly all the flow, and settles first.
  grid = Grid.of(50, 50, (x, y) => match x {
    0 => :fixed(Fixed { value: if y < 25 { 0.0 } else { 1.0 } })
    1..=4 => :free(Free {})
    else => :free(Free { conductivity: 1e-9, source: 4e-13 })
  })

  solved = solve(grid, Options { tolerance: 1e-3 })
  expect errors_on(solved.islands[0].cells, solved, solve_plainly(grid)).value <= 1e-2
}
