# multigrid
Solves steady diffusion on an irregular region of a two-dimensional grid, such as heat in a plate, pressure in a fluid or the colors in a picture's hole. You say which cells are free, fixed or inactive, and what the edges do. You get the field, the flow across any boundary and the residual after every cycle. Each disconnected island is solved and checked by itself.

Add it with `stet add DIR local/multigrid`, where DIR is this folder.

```stet
import local/multigrid { Fixed, Free, Grid, Position }

fn main() {
  // A plate with a cold left edge, a hot cell and a hole. Its top and bottom are joined.
  var plate = Grid.filled(40, 20, :free(Free { conductivity: 2.0 }))
  plate.left_right = :walls(:fixed(0.0), :insulated)
  plate.top_bottom = :wraparound
  plate.set(30, 10, :fixed(Fixed { value: 100.0, conductivity: 2.0 }))
  plate.set(15, 10, :inactive)

  solved = multigrid.solve(plate)  // This fails unless every island converges.
  if solved.value(39, 0) is some(corner) { Console.print(corner.to_fixed(2)) }  // 76.80
  Console.print(solved.flow_out_of([Position { x: 30, y: 10 }]).to_fixed(2))  // 101.26
  Console.print(solved.flow_across(:left).to_fixed(2))  // 101.26
}
```
demo/main.stet is a longer program, which draws its field and deals with an unsolvable island.

## The problem
`Grid.filled(width, height, cell)` or `Grid.of(width, height, (x, y) => cell)` makes a grid, with y counted from the top. A position outside the grid is the caller's mistake, and panics.

| Cell | Meaning |
|-|-|
| `:free(Free { conductivity, source })` | Its value is found, so that the net flow out of it equals its source. The defaults are 1 and 0. |
| `:fixed(Fixed { value, conductivity })` | It's held at that value, at its center. |
| `:inactive` | It isn't there, and nothing flows through it. |

`left_right` and `top_bottom` are each `:wraparound` or `:walls(first, second)`. A wall is `:insulated`, which is the default, or `:fixed(value)`, which holds on the outline, half a cell from the nearest centers.

The flow between two neighbors is the difference of their values times the harmonic mean of their conductivities. Cells are square, and a source is a whole cell's, so multiply a density by the cell's area.

An *island* is a set of free cells that flow can pass between without crossing a fixed cell. One that touches nothing fixed is *insulated*. If its sources balance, its mean is set to 0, and otherwise it's unsolvable.

## The answer
| Call | What it gives |
|-|-|
| `solve(grid, options)` | A Solution in which every island converged. Otherwise it fails with `Unsolvable` or `NotConverged`, which list the islands and their cells. |
| `solve_partial(grid, options)` | A Solution even so. Look at each island's `outcome`. |
| `solved.value(x, y)`, `solved.field()` | One value, or all of them row by row. There's none for an inactive cell, or on an island that's unsolvable or out of the range of floats. |
| `solved.flow(x, y, side)` | The flow that leaves a cell through one side. |
| `solved.flow_across(side)` | The flow that leaves the grid through one edge. |
| `solved.flow_out_of(cells)` | The flow that leaves some cells, such as a heater's or an island's. |
| `solved.islands` | Each island's `cells`, `outcome`, `is_insulated`, `net_source` and `residuals`. |
| `solved.residuals()` | The worst residual at the start, and after each cycle, among the islands that have values. It's `[0]` if none has. |

A number that isn't finite or a negative conductivity fails with `InvalidGrid`, and a bad option with `InvalidOption`. A flow that needs a missing value fails with `NoValue`, and one that needs a number too large for a float with `Overflow`.

| Option | Default | Meaning |
|-|-|-|
| `tolerance` | 1e-8 | An island has converged when its residual is at most this. |
| `max_cycles` | 200 | How many cycles each island may take. |
| `balance_tolerance` | 1e-12 | How far an insulated island's sources may be from balancing, as a share of the sum of their sizes. Each source then gives up its share of the remainder. |

### The residual
A cell's *imbalance* is its source less the net flow out of it. An island's residual is the larger of two shares, both taken on the finest grid. Neither depends on your units, or on a constant that's added to every value.
- All the imbalances together, against all the flow that enters and leaves the island.
- The sum of the imbalances, each divided by its cell's bottleneck, against the island's range of values. The bottleneck is the smallest conductance on the cell's best path to something fixed, or on an insulated island to its best conductor. This looks after a region behind a poor conductor, where little flows. It's an estimate of the values' error and not a bound: in tests, they're within ten times the tolerance, as a share of their range.

Values are kept to about 32 digits, and the flows and the residual come from those. So they stay accurate where the floats that `value` returns are too close to subtract.

Those digits limit the contrast between conductivities within one island. Multiply that contrast by the island's number of cells, and by how many times larger its values are than their range. At the default tolerance, the product can be about 1e23. So a thousand cells with values from 0 to 1 allow a contrast of 1e20, and a hundred thousand with values from 300 to 301 allow 3e15. Beyond that, an island may run out of cycles, and far beyond it the values that it had reached can be far off. Loosen the tolerance, or take a constant off every fixed value.

## Speed
Coarser levels are made by merging strongly linked cells, so they follow thin walls and changes of material. Each cycle is a K-cycle with Gauss-Seidel smoothing, inside a conjugate-gradient step. On one core, a million cells take about 300 MB, and:

| Grid | Cycles | Seconds |
|-|-:|-:|
| An even plate | 17 | 2 |
| A winding corridor, one cell wide | 39 | 2 |
| Random conductivities, over six powers of ten | 42 | 6 |

Nine million cells take about as many cycles. test/large_grids.stet times these and more.

## What's proved
These hold for every call that returns. Indexes are checked at run time.
- Every fixed cell's value comes back bit for bit, and `set` changes just the cell that it names. That `Grid.of` puts each cell in its place is only tested.
- An inactive cell gets no value, and no face leads into or out of it.
- A cell that conducts has a face to just its neighbors that conduct and to a fixed edge, with that edge's value. One that doesn't conduct has none. Two neighbors agree about the conductance between them, even around a wraparound edge. That it's their harmonic mean, or at an edge twice the cell's own, is only tested.
- The islands are just the connected sets of free cells: each free cell is on exactly one, no face joins two, and none could be split. Their order is only tested.
- An island is called unsolvable exactly when none of its cells has a face to anything fixed, and the sources that you gave them don't balance. `net_source` is the sum of those sources, rounded once. The arithmetic that decides whether they balance is only tested.
- `value` and `field` give nothing on an island that's unsolvable or out of range, and a value for each cell of any other. A flow through a face fails exactly when a value beside it is missing or its arithmetic overflows. That no flow or total comes back infinite or NaN is checked on every call.
- An island is called converged exactly when its last residual is within the tolerance. That residual is measured from the very numbers that `value` and `flow` read, with each of the island's faces on the finest grid counted once. The measuring itself is only tested, and so is the sharing out of an insulated island's remainder, which comes before it.
- `solve_partial` fails exactly when a number in the grid isn't finite, a conductivity is negative or an option is out of its range. `solve` returns the same solution, and succeeds exactly when every island of it converges. `Unsolvable` lists just the unsolvable islands, and `NotConverged` just those that didn't converge.
- The coarser levels together have at most seven times as many nodes as the finest, whatever the numbers are.

## What's only tested
- **That the cycles converge, and to the right values and flows.** They're compared with textbook answers, and with a plain direct solver that keeps 31 digits. That's done on random grids of up to 24 by 24 with contrasts of up to 1e20, and on each awkward grid of test/large_grids.stet at 120 by 120. The limit on contrast comes from tests too.
- **That the residual is what this page says.** It's worked out again from `value` and `flow` alone, as far as their last digits can show, on random grids with contrasts of up to 1e40, and on the awkward grids at 700 by 700. Those tests also check that each flow fits the values beside it. The imbalances are compared with exact sums.
- **That nothing is lost.** What leaves a cell is exactly what enters its neighbor, and the flows of the edges and the fixed cells add up to the sources. `flow_across` and `flow_out_of` are compared with the plain solver.
- **That islands are independent.** Neither an inactive frame nor another island, even one that fails, changes a single bit of an answer.
- **Whether sources balance,** against whole numbers of any size, and **`residuals()`,** against runs that are stopped after each cycle.
