// Neither another island nor an inactive cell changes an island's answer.
import multigrid {
  Exchange, Fixed, Free, Grid, Options, Side, Unsolvable, solve, solve_partial, solve_partial_from,
}
import random
import ../src/pictures { drawn }
import ./answers { answers_at, answers_on }
import ./nearness { is_about }
import ./plain { contacts, surface_on }
import ./samples { flawed, random_grid }

test "sources on different islands don't balance each other" {
  var grid = drawn(["+#-"])
  expect solve(grid) fails Unsolvable { .. }
  grid.left_right = :wraparound
  expect is_about(solve(grid).value(0, 0), 0.5)
}

test "a faint island is judged by its own residual" {
  var grid = drawn(["0.......9#0......0", "..#......#..#.....", ".........#........"])
  grid.set(17, 0, :fixed(Fixed { value: 1e-30 }))
  for island in solve(grid).islands {
    expect island.residuals.size > 3 and island.residuals[island.residuals.size - 1] <= 1e-8
  }
}

test "an island's answer is the same to the last bit without the others" (seed: u32) {
  var rng = random.new(seed)
  grid = random_grid(edit rng, 12, 3.0)
  together = solve_partial(grid)
  for island in together.islands {
    var emptied = copy grid
    for other in together.islands {
      if other.cells == island.cells { continue }
      for at in other.cells { emptied.set(at.x, at.y, :inactive) }
    }

    alone = solve_partial(emptied)
    expect alone.islands == [island]
    for at in island.cells { expect alone.value(at.x, at.y) == together.value(at.x, at.y) }
  }
}

test "an island that fails changes no bit of the others' answers" (seed: u32) {
  var rng = random.new(seed)
  grid = random_grid(edit rng, 12, 3.0)
  options = Options { max_cycles: each(3, 200) }
  before = solve_partial(grid, options)
  spoiled = rng.choice(before.islands) else return

  // Its values now overflow, or it's unsolvable.
  var hostile = copy grid
  for at in spoiled.cells {
    :free(free) = grid.get(at.x, at.y) else panic("an island has only free cells")
    hostile.set(at.x, at.y, :free(Free { conductivity: 1e-9 * free.conductivity, source: 1e308 }))
  }

  after = solve_partial(hostile, options)
  for number, island in before.islands {
    if island.cells == spoiled.cells {
      expect after.islands[number].outcome
        == if island.is_insulated { :unsolvable } else { :out_of_range }
    } else {
      expect after.islands[number] == island
      for at in island.cells { expect after.value(at.x, at.y) == before.value(at.x, at.y) }
    }
  }
}

test "one island's surroundings change no bit of the others' answers" (seed: u32) {
  var rng = random.new(seed)
  grid = random_grid(edit rng, 10, 3.0, is_cooled: true)
  before = solve_partial(grid)
  spoiled = rng.choice(before.islands) else return

  extreme = Exchange { coefficient: each(1e-300, 1e300), ambient: 1e300 }
  var hostile = copy grid
  for at in spoiled.cells {
    hostile.set_leak(at.x, at.y, extreme)
    for side in Side.all {
      if surface_on(grid, at.y * grid.width + at.x, side) is none { continue }
      hostile.set_surface(
        at.x,
        at.y,
        side,
        if rng.chance(0.5) { :film(extreme) } else { :inflow(1e308) },
      )
    }
  }

  after = solve_partial(hostile)
  for number, island in before.islands {
    if island.cells == spoiled.cells { continue }
    expect after.islands[number] == island
    for at in island.cells { expect answers_at(after, at) == answers_at(before, at) }
  }
}

test "entries for cells that an island doesn't touch change no bit of its answer" (seed: u32) {
  var rng = random.new(seed)
  grid = random_grid(edit rng, 10, 3.0, is_cooled: each(false, true))
  options = Options { max_cycles: each(0, 200) }
  guess = flawed(solve_partial(grid).field(), :patchy, 4.0, edit rng)
  before = solve_partial_from(grid, guess, options)
  if before.islands.is_empty() { return }

  number = rng.below(before.islands.size)
  var hostile = flawed(guess, :patchy, 616.0, edit rng)
  for at in before.islands[number].cells {
    index = at.y * grid.width + at.x
    for kept in contacts(grid, index).filter_map(other => other.cell) + [index] {
      hostile[kept] = guess[kept]
    }
  }

  expect answers_on(solve_partial_from(grid, hostile, options), number)
    == answers_on(before, number)
}

test "a frame of inactive cells shuts out the edges, and changes nothing else" (seed: u32) {
  var rng = random.new(seed)
  var inner = random_grid(edit rng, 12, 3.0)
  var framed = Grid.of(inner.width + 3, inner.height + 2, (x, y) => {
    if inner.has(x - 1, y - 1) { inner.get(x - 1, y - 1) } else { :inactive }
  })

  framed.left_right = replace(edit inner.left_right, :walls(:insulated, :insulated))
  framed.top_bottom = replace(edit inner.top_bottom, :walls(:insulated, :insulated))

  (alone, in_frame) = (solve_partial(inner), solve_partial(framed))
  expect alone.residuals() == in_frame.residuals()
  for y in 0..inner.height {
    for x in 0..inner.width { expect alone.value(x, y) == in_frame.value(x + 1, y + 1) }
  }
}

test "a guess with numbers only for inactive cells is the same as no guess" (seed: u32) {
  var rng = random.new(seed)
  grid = random_grid(edit rng, 10, 12.0, is_cooled: each(false, true))
  guess = grid.cells.map(cell => if cell is :inactive { some(rng.normal()) } else { none })
  (guessed, usual) = (solve_partial_from(grid, guess), solve_partial(grid))
  expect guessed.islands == usual.islands and guessed.field() == usual.field()
}
