# multigrid
This Stet package solves steady diffusion on an irregular region of a two-dimensional grid, such as heat in a plate, pressure in a fluid or the colors in a picture's hole. You say which cells are free, fixed or inactive, what the edges do, and how the part is cooled or heated by its surroundings. You get the *field*, which is the value at every cell, and the flow across any boundary.

The solver improves the field in *cycles* until its *residual*, a measure of how far the cells are from balancing, is within a tolerance. Each disconnected region is solved and checked by itself.

## Getting started
Make a program with `stet new plate tool empty`. In its folder, add this package with `stet add DIR local/multigrid`, where DIR is the package's folder. Then put this in src/main.stet, and run it with `stet run src/main.stet`. The comments show what it prints.

```stet
import local/multigrid { Fixed, Free, Grid, Position }

fn main() {
  // A plate with a cold left edge, a hot cell and a hole. Its top and bottom are joined.
  var plate = Grid.filled(40, 20, :free(Free { conductivity: 2.0 }))
  plate.left_right = :walls(:fixed(0.0), :insulated)
  plate.top_bottom = :wraparound
  plate.set(30, 10, :fixed(Fixed { value: 100.0, conductivity: 2.0 }))
  plate.set(15, 10, :inactive)

  solved = multigrid.solve(plate)  // This fails unless every island converges.
  if solved.value(39, 0) is some(corner) { Console.print(corner.to_fixed(2)) }  // 76.80
  Console.print(solved.flow_out_of([Position { x: 30, y: 10 }]).to_fixed(2))  // 101.26
  Console.print(solved.flow_across(:left).to_fixed(2))  // 101.26
}
```
For a large grid, use `stet build`, since `stet run` doesn't optimize. To see a longer program, which draws its field and deals with a region that has no answer, run `stet run demo/main.stet` in the package's folder.

## Describing a grid
`Grid.filled(width, height, cell)` or `Grid.of(width, height, (x, y) => cell)` makes a grid, with y counted from the top. A position outside the grid is the caller's mistake, and panics.

| Cell | Meaning |
|-|-|
| `:free(Free { conductivity, source })` | Its value is found, so that the net flow out of it equals its source. The defaults are 1 and 0. |
| `:fixed(Fixed { value, conductivity })` | It's held at that value, at its center. |
| `:inactive` | It isn't there, and nothing flows through it. |

`left_right` and `top_bottom` are each `:wraparound` or `:walls(first, second)`. Each wall is a surface, as below, and is insulated by default.

The flow between two neighbors is the difference of their values times the harmonic mean of their conductivities. Cells are square, and a source is a whole cell's, so multiply a density by the cell's area.

An *island* is a set of free cells that flow can pass between without crossing a fixed cell. It's *insulated* unless it can pass flow to a fixed cell, or through a held surface, a film or a leak. Each inflow counts as a source of its own. If an insulated island's sources balance, its mean is set to 0, and otherwise it's unsolvable.

### The surroundings
A side of an active cell, free or fixed, is *exposed* if it faces a wall or an inactive cell. Those that face an inactive cell, even around a wraparound edge, are the *outline*. Each exposed side has a surface. Here u is the cell's value and k its conductivity, and a cell with k = 0 passes nothing through any side.

| Surface | The flow out through one side |
|-|-|
| `:insulated` | 0 |
| `:fixed(value)`, which is held half a cell from the center | 2k × (u − value) |
| `:film(Exchange { coefficient: h, ambient: a })` | (u − a) / (1/(2k) + 1/h), or 0 if h is 0 |
| `:inflow(q)` | −q |

- `grid.outline` is the surface of the whole outline, and is insulated by default.
- `grid.set_surface(x, y, side, surface)` overrides the wall's or the outline's for one side, which has to be exposed when you solve.
- `grid.set_leak(x, y, Exchange { coefficient: h, ambient: a })` makes a cell lose h × (u − a) out of the plane, whatever its conductivity. `set` keeps a cell's leak, but an inactive cell never has one.

Pass `none` to either call to take that surface or leak away again.

## Solving it, and reading the answer
Most programs only need `solve`, and can leave out its options.

| Call | What it gives |
|-|-|
| `solve(grid, options)` | A Solution in which every island converged. Otherwise it fails with `Unsolvable` or `NotConverged`, which list the islands and their cells. |
| `solve_partial(grid, options)` | A Solution even so. Look at each island's `outcome`. |
| `solve_from(grid, guess, options)`, `solve_partial_from(grid, guess, options)` | The same two, starting from a guess, as below. |
| `solved.value(x, y)`, `solved.field()` | One value, or all of them row by row. There's none for an inactive cell, or on an island that's unsolvable or out of the range of floats. |
| `solved.flow(x, y, side)` | The flow that leaves a cell through one side. |
| `solved.flow_across(side)` | The flow that leaves the grid through one edge. A side on the outline doesn't count. |
| `solved.flow_across_outline()` | The flow that leaves through the whole outline. |
| `solved.leak(x, y)`, `solved.total_leak()` | What one cell loses out of the plane, or all of them. |
| `solved.flow_out_of(cells)` | The flow that leaves some cells, such as a heater's or an island's, with their leaks. |
| `solved.surface_value(x, y, side)` | The value on an exposed side itself: u less the flow out over 2k, or u if nothing flows. There's none on any other side, or if the cell has none. |
| `solved.islands` | Each island's `cells`, `outcome`, `is_insulated`, `net_source` and `residuals`. |
| `solved.residuals()` | The worst residual at the start, and after each cycle, among the islands that have values. It's `[0]` if none has. |

A number that isn't finite, a negative conductivity or coefficient, or a surface on a side that isn't exposed fails with `InvalidGrid`, which says where. A bad option fails with `InvalidOption`. A flow or leak that needs a missing value fails with `NoValue`. One that needs a number too large for a float fails with `Overflow`, and so does such a surface value.

To change an option, import `Options` and pass one, as in `solve(grid, Options { tolerance: 1e-12 })`.

| Option | Default | Meaning |
|-|-|-|
| `tolerance` | 1e-8 | An island has converged when its residual is at most this. |
| `max_cycles` | 200 | How many cycles each island may take. |
| `balance_tolerance` | 1e-12 | How far an insulated island's sources may be from balancing, as a share of the sum of their sizes. Each source then gives up its share of the remainder. |

### Small flows beside large ones
A flow is only good to the tolerance times all the flow that enters and leaves its island. So a small flow beside a large one can even have the wrong sign, and needs a tighter tolerance.

Here a flow of 0.4 enters a bar and leaves it again, so by default any flow may be off by 8e-9. That swamps the 2.5e-12 that seeps through the insulation under the bar.

```stet
import local/multigrid { Free, Grid, Options }

fn main() {
  var part = Grid.of(100, 100, (_, y) => :free(Free {
    conductivity: if 40 <= y < 60 { 1e-12 } else { 1.0 },
  }))

  part.top_bottom = :walls(:insulated, :fixed(0.0))
  for y in 0..40 {
    part.set_surface(0, y, :left, :fixed(1.0))
    part.set_surface(99, y, :right, :fixed(0.0))
  }

  rough = multigrid.solve(part)
  close = multigrid.solve(part, Options { tolerance: 1e-16 })
  Console.print((1e12 * rough.flow_across(:bottom)).to_fixed(0))  // -34
  Console.print((1e12 * close.flow_across(:bottom)).to_fixed(2))  // 2.50
}
```

## A cooled part, in real units
```stet
import local/multigrid { Exchange, Free, Grid }

fn main() {
  // A circuit board in still air at 25 degrees, with a chip of 2 W. The cells are 1 mm across.
  (size, thickness) = (0.001, 0.0015)  // In m.
  conductivity = 20.0 * thickness      // From 20 W/(m K).
  air = 10.0                           // In W/(m² K).

  var board = Grid.filled(100, 100, :free(Free { conductivity }))
  for y in 0..100 {
    for x in 0..100 {
      if 45 <= x < 55 and 45 <= y < 55 {
        board.set(x, y, :free(Free { conductivity, source: 0.02 }))
      }

      board.set_leak(x, y, Exchange { coefficient: 2.0 * air * size * size, ambient: 25.0 })
    }
  }

  rim = Exchange { coefficient: air * size * thickness, ambient: 25.0 }
  board.left_right = :walls(:film(rim), :film(rim))
  board.top_bottom = :walls(:film(rim), :film(rim))

  solved = multigrid.solve(board)
  if solved.value(50, 50) is some(chip) { Console.print(chip.to_fixed(2)) }  // 55.18
  if solved.surface_value(0, 50, :left) is some(edge) { Console.print(edge.to_fixed(2)) }  // 33.12
  Console.print(solved.total_leak().to_fixed(2))  // 1.96, and the rim loses the rest.
}
```
Every number is for one cell or one side. For heat in a plate of thickness t, with cells that are d across, these give flows in watts. For a section through a long part, take t as 1, and flows are for each meter of its length.

| You have | You give |
|-|-|
| A conductivity K, in W/(m K) | `conductivity` = K × t |
| A heat transfer coefficient H on a rim, in W/(m² K) | A film's `coefficient` = H × d × t |
| The same on the flat sides | A leak's `coefficient` = H × d², or twice that if both are cooled |
| A flux Q into a rim, in W/m² | An inflow of Q × d × t |
| A power density P, in W/m³ | `source` = P × d² × t |

If the two flat sides differ, add their coefficients, and weight their ambient values by them. A slanted or round outline is stepped, and so is up to 1.41 times its true length. Scale its coefficient or inflow down to match.

## Starting from an earlier field
If you solve a grid again after a small change, you can save cycles by starting from its last field.

```stet
import local/multigrid { Free, Grid }

fn main() {
  var plate = Grid.filled(100, 100, :free(Free {}))
  plate.left_right = :walls(:fixed(20.0), :fixed(20.0))
  plate.set(50, 50, :free(Free { source: 50.0 }))
  first = multigrid.solve(plate)

  // Trim the heater, and start from the last field.
  plate.set(50, 50, :free(Free { source: 50.05 }))
  second = multigrid.solve_from(plate, first.field())
  Console.print("{first.residuals().size - 1} cycles, then {second.residuals().size - 1}")
  // 15 cycles, then 10
}
```
A *guess* has the form of `field()`: an entry for each cell, row by row, each a number or `none`.
- A free cell starts at its entry. A fixed cell keeps its own value, and an inactive cell's entry isn't used.
- A missing entry starts at the mean of the numbers that are given for its island, and for the fixed cells that the island can pass flow to. If there are none, the island has its *usual start*, the one without a guess.
- An insulated island is shifted to a mean of 0.
- The first residual is the start's, and if it's within the tolerance, no cycle is run. With `max_cycles: 0`, `solve_partial_from` gives the start as its field, so you can measure a field from elsewhere. If its flows are too large or too small for floats, its residual is NaN.
- A guess of the wrong length fails with `InvalidGuess.length(entries, cells)`. A number that isn't finite, at any cell, fails with `InvalidGuess.not_finite(position)`.

The closer the guess, the more cycles it saves. A poor one may cost cycles, but not the answer, since it's dropped if it gets nowhere. A mean is seldom close, so one with missing entries may save none. Nor does `field()` hold all 32 digits, so even a grid's own field can take a few cycles, and at high contrasts nearly as many as without it.

## The limit on contrast
An island's *contrast* is the largest of its conductivities and coefficients over the smallest that isn't 0. Count those of its films and leaks, and of the fixed cells beside it. With the default options, an island of any shape converges if both of these hold:
- Its contrast is at most 1e15.
- Its contrast times the square of its number of cells is at most 1e23.

So ten thousand cells allow a contrast of 1e15, a hundred thousand allow 1e13, and a million allow 1e11. It doesn't matter how nearly level the values are. This assumes that no flow overflows, no value is beyond 1e250, and the conductivities and coefficients are between 1e-250 and 1e250. A poor guess may need more cycles.

Long strips and faint films set this limit, and a compact island often converges far beyond it. But it may then run out of cycles, and the values that it had reached can be far off. Loosen the tolerance, or lower the contrast.

## Speed
Coarser levels are made by merging strongly linked cells, so they follow thin walls and changes of material. Each cycle is a K-cycle with Gauss-Seidel smoothing, inside a conjugate-gradient step. On one core, a million cells take about 300 MB, and this table says how long.

| Grid | Cycles | Seconds |
|-|-:|-:|
| An even plate | 17 | 2 |
| A winding corridor, one cell wide | 39 | 2 |
| Random conductivities, over six powers of ten | 42 | 6 |
| A plate that leaks everywhere, at 1e-9 times its conductivity | 22 | 3 |
| A wire with such a film along it | 58 | 6 |

A leak in every cell adds about 100 MB, and stronger coefficients take fewer cycles. Finding a guess's paths takes as long as two to five cycles. Nine million cells take about as many cycles. test/large_grids.stet and test/million_cells.stet time these and more.

## Fine points
You only need these to interpret a residual, or to know just what becomes of a guess.

### The residual
A cell's *imbalance* is its source less the net flow out of it, through its sides and its leak. An island's residual is the larger of two shares, both taken on the finest grid. Neither depends on your units, or on a constant that's added to every value.
- The first sets all the imbalances together against all the flow that enters and leaves the island.
- The second sets the sum of the imbalances, each divided by its cell's bottleneck, against the island's range of values. The bottleneck is the smallest conductance on the cell's best path to a fixed, held or ambient value, or on an insulated island to its best conductor. The range includes each such value that the island can pass flow to. This share watches the values behind a poor conductor, where little flows. It's an estimate of the values' error and not a bound: in tests, they're within ten times the tolerance, as a share of their range. A guess is judged more strictly, as below.

### Digits
Values are kept to about 32 digits, and on an island that's nearly level, those digits go to how far each is from that level. The flows and the residual come from those. So they stay accurate where the floats that `value` returns are too close to subtract. Tiny sources, inflows and values are scaled up while their island is solved, so they converge like any others.

### A guess's residual
The residual's two shares can miss an even slope along a long dead end, which a stale field may have. So until a guess is dropped, its residual is the largest of three. For the third, the imbalances are carried along each cell's path of least resistance to a fixed, held or ambient value, or on an insulated island to its best conductor. The drops in value that they'd need on all those steps add up to a bound on the values' error. The share is an eighth of that bound, against the field's range less the bound. So when a guess is kept and converges, its values are within ten times the tolerance of the answer, as a share of its range, apart from their rounding to floats.

### When a guess is dropped
After each cycle, an island that hasn't converged drops its guess for the usual start if:
- Its values or flows are out of the range of floats.
- Its imbalances add up to more than 2^52 times the usual start's. That includes an answer that's level, as on a board whose heater is off, since the usual start is then exact.
- In 20 cycles, neither its residual nor the sum of its imbalances has halved.

No residual is more than 1, however far off the field is. So with a tolerance of 1 or more, a guess whose residual is 1 is dropped at the start.

The residual at a drop is the usual start's, and the rest are just what you'd get without a guess. All of them count toward `max_cycles`. If they run out, and the dropped field had the lower residual, the island gives that field, and its last residual is that field's.

A guess isn't used at all if shifting it to a mean of 0 would overflow, or if it's off by some 1e338 times the sources and differences in value that drive its island.

## What's proved
The compiler proves these rules for every call that returns, with or without a guess. Indexes are checked at run time.

It isn't proved that any island converges, or that a converged one's values are close to the answer. The formulas are only tested too: those for a conductance, the residual, a total and a surface value, for whether sources balance, and for sharing out their remainder.

**The grid**
- Every fixed cell's value comes back bit for bit.
- An inactive cell has no value, no leak and no flow.
- `set` changes no other cell, `set_surface` no other side's surface, and `set_leak` no other cell's leak. That `Grid.of` puts each cell in its place is only tested.
- The exposed sides and the outline are just the ones that this page says. Each has its own surface if you gave it one, and otherwise its wall's or the outline's.
- A cell that conducts is joined to just its neighbors that conduct, and to its held surfaces, films and inflows, with the values that you gave. One that doesn't conduct passes nothing through its sides.
- Two neighbors agree about the conductance between them, even around a wraparound edge.
- A film or a leak whose coefficient is 0 passes nothing.

**Islands**
- The islands are just the connected sets of free cells, and each free cell is on exactly one. Their order is only tested.
- An island is called unsolvable exactly when it's insulated and its sources and inflows don't balance. `net_source` is their sum, rounded once.
- An island is called converged exactly when its last residual is within the tolerance. Whether one that didn't converge is out of cycles or out of range is only tested.
- That residual is measured on the finest grid, from the very numbers that `value` and `flow` read, even if those are a dropped field's. The equations that it's measured against hold each of the island's flows, inflows and leaks once. Taking a level off them, scaling them and adding each inflow to its cell's source are only tested, and so is that a guess's field always gets the third share.
- No island takes more than `max_cycles`, even if its guess is dropped.

**Answers**
- `value` and `field` give nothing on an island that's unsolvable or out of range, and a value for each cell of any other.
- `flow` and `leak` fail exactly when a value that they need is missing, or their arithmetic overflows.
- An inflow's flow is exactly −q, if its cell conducts.
- A surface value is missing exactly when its side isn't exposed or its cell has no value.
- No flow, leak, total or surface value comes back infinite or NaN. That's checked on every call.

**Failures**
- `solve_partial` fails exactly when a number in the grid isn't finite, a conductivity or coefficient is negative, a single side's surface isn't exposed or an option is out of its range.
- `solve_partial_from` also fails if the guess has the wrong length or a number that isn't finite, and for no other reason.
- `solve` and `solve_from` return those same solutions, and succeed exactly when every island converges. `Unsolvable` lists just the unsolvable islands, and `NotConverged` just those that didn't converge.

**Memory**
- The coarser levels together have at most seven times as many nodes as the finest, whatever the numbers are.

## What's only tested
- **The cycles converge, and to the right values and flows.** They're compared with textbook answers, and with a plain direct solver that keeps 31 digits. That's done on random grids of up to 24 by 24 with contrasts of up to 1e20, with and without surroundings, and on each awkward grid of test/large_grids.stet at 120 by 120. The limit on contrast comes from tests too: test/contrast_limit.stet solves its examples as strips, and random grids that are right at it. A million cells with leaks or films converge at coefficients of 1e-9, 1e-3, 1 and 1e9. Four hundred fixed grids have to converge within a set number of cycles.
- **The residual is what this page says.** It's worked out again from `value`, `flow` and `leak` alone, as far as their last digits can show, on random grids with contrasts of up to 1e40, and on the awkward grids at 700 by 700. Those tests also check that each flow fits the values beside it. The imbalances are compared with exact sums. A guess's third share is only checked against the most that it could be, and its bound against known errors.
- **Nothing is lost.** What leaves a cell is exactly what enters its neighbor, and the flows of the edges, the outline, the leaks and the fixed cells add up to the sources. Each total and the surface values are compared with the plain solver.
- **Neither a level nor tiny numbers cost the answer.** Random grids converge with the right flows when their values differ only in their last digits, and when they're scaled down as far as the smallest float. test/time_steps.stet steps plates until they settle.
- **Islands are independent.** Neither an insulated, inactive frame nor another island, even one that fails, changes a single bit of an answer.
- **The surroundings do no harm.** An ambient value behind a coefficient of 0 changes no bit of an answer. Without sources, no value lies beyond those around it.
- **A guess starts and is dropped as this page says, and never costs the answer.** Guesses that are off by 1e-308 to 1e308 are compared with the plain solver on random grids, as are stale ones on long, thin shapes, and test/large_guesses.stet tries good and poor ones on the awkward grids and on a million cells. No entry for a cell that an island doesn't touch changes a bit of its answer.
- **Sources are rightly judged to balance or not.** That's compared with sums of whole numbers of any size.
- **`residuals()` gives the worst island's.** It's compared with runs that are stopped after each cycle.

## Working on the package
`stet test` runs the tests in a few seconds. Before a change lands, it has to pass `stet prove --thorough` and `stet test --thorough --scripts`, which take a few minutes. NOTES.md has the rules that must always hold, and some smaller ones that this page leaves out.

| Where | What's there |
|-|-|
| multigrid.stet | The names that callers import. multigrid.tests tries the main calls and their failures. |
| src/ | The solver, with each module's own tests beside it. |
| tests/ | Tests through the public calls, with a file for each subject. Its .stet files and samples.tests are helpers, such as the plain solver. |
| test/ | Scripts, which are built programs that solve grids too large for a test. They only run with `--scripts`, and use the helpers in tests/. |

To follow a solve, start at `of_grid` in src/solution.stet. It finds the islands and builds each one's equations. src/iteration.stet then puts those in a gauge, which takes off a level and scales up tiny numbers, and runs the cycles. src/residual.stet measures each field, and src/trial.stet decides what becomes of a guess.
