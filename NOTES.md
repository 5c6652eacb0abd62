# Notes

## Open questions about the spec
- **Does rule 11 cover a guess that's dropped?** It's taken not to. By rule 9 the island then gets just what it would without a guess, so it's judged without the strict bound, and its values are only tested to be that close.
- **Does rule 10 cover an island that only reached its tolerance by lucky rounding?** It's taken not to, since answers may change in their last bits. That takes a nearly level island, with a tolerance near 0 or a contrast far beyond README.md's limit.

## Rules that must always hold
1. My fixed cells come back exactly as I gave them.
2. Inactive cells influence nothing: they hold no numbers, get no value, and nothing flows through them. What crosses the outline goes to the surroundings.
3. An insulated island whose sources and inflows don't balance is reported as unsolvable, with its cells, and I'm never handed a field for it.
4. An island is only called converged if its residual on the finest grid, which covers all of its flows, is within my tolerance.
5. What happens on one island never changes the answer on another.
6. Nothing is lost on the way: what leaves one cell enters its neighbor, and the free cells' sources and what the fixed cells give off add up to the flows across the edges, the outline and the leaks.
7. An ambient value behind a coefficient of 0 influences nothing.
8. A grid with no film, inflow, leak, outline surface or single side's surface gets the answers that it got before those existed, to within the tolerance, in about the same time and memory.
9. A poor guess may cost me cycles, but not the answer. Given enough cycles, I get what I'd get without it, to within the tolerance.
10. Without a guess, my calls work as they did before guesses existed. What converged then still does, in about the same time and memory.
11. When a guess converges, my values are within ten times the tolerance of the answer, as a share of its range, whatever the island's shape. No float can be closer than its last digit, though.
12. A grid within README.md's limit on contrast converges.

## Other rules that a user would notice
- A conductivity of 0 is allowed. Nothing flows through such a cell's sides, so a free one is an island by itself, which is insulated unless it leaks.
- A side isn't exposed if it faces an active cell, even one that doesn't conduct, or its own cell around a wraparound edge.
- A single side's surface is refused on a side that isn't exposed even if it's `:insulated`. A bad number is refused even if no side uses it.
- Flow from one fixed cell to another, or to the surroundings, counts like any other.
- Cells that touch only at a corner aren't connected.
- Islands, and the cells of each, are listed in reading order.
- If some islands are unsolvable and others didn't converge, `solve` reports the unsolvable ones.
- In a partial solution, an island that ran out of cycles keeps the values that it had reached, unless a field that it dropped has a lower residual. On a tie, it keeps those from the usual start.
- Sources that don't balance are unsolvable however large they are. If their sum is too large for a float, `net_source` is infinite.
- Tiny sources, inflows and values alone never put an island out of range. It takes overflow, or conductances near the limits of floats: beyond about 1e-270 or 1e270, or about 1e270 apart. Even those pass if nothing flows on the island at all.
- A value or a flow that's too small for a float comes back as 0. If a side's flow does, its surface value is its cell's.
- A total fails if any flow that it adds up does. For `flow_out_of`, that includes the flows between its own cells.
- A surface value fails with `Overflow` if its side's flow does, even on a held surface.
- A cell with no leak, or one whose coefficient is 0, leaks 0 even if it has no value.
- An inflow's flow is exactly -q, even if its cell has no value or its island is forgiven a remainder.
- A leak that's given to an inactive cell isn't kept, and a cell that's made inactive loses the one it had.
- A guess is checked before the grid and the options. Its length comes first, and then its entries in reading order.
- An island is only called out of range once its guess is dropped. So with a limit of 0 cycles, a start whose residual is NaN has run out of cycles, and keeps its values.
- A guess doesn't give an unsolvable island a field, even with a limit of 0 cycles.
- A million cells with films or leaks throughout converge within the default cycles, with coefficients from 1e-9 to 1e9 times the conductivity.
- A grid may be empty. It may have at most 2^32 - 1 cells, because the solver numbers them in 32 bits.
