# Reviews

## 2027-01-07, at 10e9e93
### Bug: a weakly leaking plate that's nearly level never converges
So a run that steps through time fails as the plate settles.

- **Input.** A 200 by 200 grid of free cells with conductivity 0.6, no sources and insulated walls. The field starts at 55 where x < 66, and at 25 elsewhere. For each step, give every cell a leak with coefficient 1e-5 whose ambient value is its last value, and call `solve_from` with the last field and the default options. That's a copper plate 1.5 mm thick, with cells of 1 mm and steps of about 9 minutes.
- **Right answer.** Every step converges, and the plate settles at its mean, 34.9. README.md allows contrast × cells × values / range to be about 1e23, and here it's at most 2e20.
- **What it did.** Step 14 fails with `NotConverged`, at a residual of 7.7e-8. So does `solve` on that step's grid, even with 2,000 cycles. At 100 by 100, with conductivity 0.03, coefficient 1e-7 and 55 where x < 33, step 7 fails, where the product is under 1e19.
- **In one call.** Take 1000 by 1000 cells of conductivity 1, each with a leak of 1e-9, whose ambient value is 300.0000001 where x < 333 and 300 elsewhere. NOTES.md says that such leaks converge within the default cycles, and the product is 3e15. It runs out of cycles, at 2.4e-8. With ambient values of 1e-8 and 0, it takes 19 cycles.

### For the owner to decide
README.md or NOTES.md names each of these, but they could hurt a user.
1. **An earlier field can be called converged when it's 10,000 times the answer.** Take a 10,002 by 1 grid. Cell 0 is fixed at 0, cell 1 has a source of 1, both have conductivity 1, and the rest have 1e-4. Solve it with a second source of 1e-4 in the last cell. Then take that source away, and solve from that field with a tolerance of 1e-3. Every free cell should be 1, and the last is 0.998 without a guess. With it, no cycle is run and the last is 10000.5. At the default tolerance, a million cells of conductivity 1 and a second source of 2e-9 give 1.002. This is NOTES.md's first open question, and it's hard to square with "a poor guess may cost me cycles, but not the answer".
2. **One more cycle can throw a finished field away.** Solve the ticket's board with sources of 0.0202, from its field at 0.02, with a tolerance of 0. `solve_partial_from` gives the right 55.6524 at (50, 50) with a limit of 50 cycles. With 56 it gives 25, as the residual goes from 2e-25 to 1. The outcome is `:out_of_cycles` both times.
3. **A plate that cools toward 0 ends in a failure.** Take 10 by 10 cells of conductivity 1 that start at 100, with the left and right walls held at 0, and step as above with a coefficient of 0.01. Step 301 is out of range and has no field, since the values have reached 1e-308. A user would expect 0.
4. **An inflow into a cell of conductivity 0 vanishes without a word.** One such cell with an inflow of 5 converges, and that side's flow is 0. README.md says so, but NOTES.md's "An inflow's flow is exactly -q" makes no exception.

### What else was tried
- 80,000 random grids of up to 7 by 4, against exact fractions from a solver written for this review. They had every kind of cell, surface and edge, leaks, ties, offsets and contrasts of up to 1e18. Each was solved with no guess and with seven kinds. Every outcome, value, flow, total and surface value was right.
- 147 grids of up to 200,000 cells: plates, bars, strips, mazes, combs, sponges and fractals, in seven mixes of material. Every solvable island converged within 116 cycles, with no guess, its own field or noise, and the three answers agreed.
- Loose tolerances on dead ends with no guess, half a million islands from a guess, a moved hole, an empty grid, the largest `max_cycles`, and README.md's programs from another project. All were right.
- Contrasts of 1e26 and 1e40, which are past the stated limit. They run out of cycles, and say so.
- The ticket's board, stepped through time. As it warms up, a guess cuts a step from 15 cycles to 1. As it cools with its heater off, a guess costs cycles: up to 28, against 15 without one.

## 2027-01-07, at 19efc5f
This looked where the review above didn't. The code hasn't changed, so that one's bug still stands.

### Bug: a long strip never converges, though it's within README.md's limit
Unlike the bug above, this needs no leak and no level field. The failure is reported, so no wrong answer is given.

- **Input.** A 100,000 by 1 grid of free cells with no sources, in layers of ten cells: the conductivity is 1 where x / 10, rounded down, is even, and 3e15 elsewhere. Hold the left wall at 300 and the right at 301, and call `solve` with the default options.
- **Right answer.** It converges, with a flow of 2e-5 across the left edge. README.md says that "a hundred thousand with values from 300 to 301 allow 3e15".
- **What it did.** It fails with `NotConverged`, at a residual of 5.1e-6, and 2,000 cycles do no better. The same layers on 316 by 316 cells take 27 cycles.
- **Others that run out of cycles.** README.md allows contrast × cells × values / range to be about 1e23.

  | Grid | Contrast | Walls | That product | Residual |
  |-|-|-|-|-|
  | 1,000 by 1, README.md's other example | 1e20 | 0 and 1 | 1e23 | 2.0e-8 |
  | 25,000 by 4 | 1e15 | 300 and 301 | 3e22 | 1.1e-7 |
  | 100,000 by 1 | 1e14 | 300 and 301 | 3e21 | 1.8e-7 |
  | 1,000,000 by 1 | 1e12 | 300 and 301 | 3e20 | 1.7e-7 |
  | 1,000,000 by 1 | 1 | 300 and 300 + 1e-11 | 3e19 | 4.5e-8 |

- **So does a square with a faint film,** which may be the bug above in another form. Take 300 by 300 cells, of conductivity 1 where x < 30 and 1e12 elsewhere, with a source of 1 where x and y are both under 10. Give the top and bottom walls a film of 1e-9, with an ambient value of 0. The product is about 1e17, and it runs out of cycles at 2.4e-7. With a film of 1e-6 it takes 23.

### For the owner to decide
1. **A small flow beside a large one can have the wrong sign, with no warning.** This is the leakage from a live bar, through insulation, to a grounded one. Take 100 by 100 free cells of conductivity 1, but 1e-12 where 40 ≤ y < 60. For y < 40, hold the left side of the first column at 1 and the right side of the last at 0. Hold the bottom wall at 0. It converges, and `flow_across(:bottom)` is −3.4e-11, where 2.5e-12 is right. At 1e-10 it's 15% low. The flows inside the insulation are right, and so is this one at a tolerance of 1e-20. The residual allows it, since a flow is only good to the tolerance times all of its island's flow. But README.md never says that, and says that the residual "looks after a region behind a poor conductor, where little flows".
2. **The far tail of a heat spot makes the whole solve fail.** Take 200 by 200 cells of conductivity 1, inactive where x or y ends in 9, with the outline held at 25. Give each a source of exp(−r² / 18), where r is its distance from (104, 104). `solve` fails, since 8 of the 400 islands have sources too small for normal floats, and are out of range. They get no values, where a user would expect 25. With exp(−r² / 32) all converge. NOTES.md names the rule, and this meets it in one call, in everyday units.

### What else was tried
- 72,000 random grids of up to 60 by 60, each with tolerances of 0 and 1e-15, with a `balance_tolerance` of 1, and with conductivities and values scaled by 1e-120 to 1e120. The values agreed with the default's, and none drifted off or went out of range.
- Those grids with leaks of 1e10 to 1e50, used to hold a cell at a value. Eleven islands ran out of cycles, all at 1e20 or more, and said so.
- 60,000 solves in chains of ten edits, each from the last field. The edits cut islands apart, joined them, fixed cells, added leaks and changed walls, wraparound edges and the outline. Every outcome was the same as without a guess, and the values and flows matched the project's plain solver.
- 117 wires, strips and plates of up to a million cells, in 13 patterns of material such as ramps, rings and stripes. All converged within 88 cycles, but for nine plates with a contrast of 1e12 and a film of 1e-9, as above.
- Nine million cells take 18 cycles if even and 43 if random, as README.md says. Without a guess, a million even cells take the same time and memory as at 297e6ce, before guesses: 1.9 s and 250 MB.
