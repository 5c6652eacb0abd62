# Notes

## Rules that must always hold
1. My fixed cells come back exactly as I gave them.
2. Inactive cells influence nothing: they hold no numbers, get no value, and nothing flows through them. What crosses the outline goes to the surroundings. Nor does an ambient value behind a coefficient of 0 influence anything.
3. An insulated island whose sources and inflows don't balance is reported as unsolvable, with its cells, however large they are. I'm never handed a field for it, even with a guess and a limit of 0 cycles.
4. An island is only called converged if its residual on the finest grid, which covers all of its flows, is within my tolerance.
5. What happens on one island never changes the answer on another.
6. Nothing is lost on the way: what leaves one cell enters its neighbor, and the free cells' sources and what the fixed cells give off add up to the flows across the edges, the outline and the leaks. Flow from a fixed cell to another, or to the surroundings, counts like any other.
7. A poor guess may cost me cycles, but not the answer. Given enough cycles, I get what I'd get without it, to within the tolerance.
8. When a guess is kept and converges, my values are within ten times the tolerance of the answer, as a share of its range, whatever the island's shape. No float can be closer than its last digit, though.
9. A grid within README.md's limit on contrast converges.

## Other rules that a user would notice
**The grid**
- A grid may be empty. It may have at most 2^32 - 1 cells, because the solver numbers them in 32 bits.
- Cells that touch only at a corner aren't connected.
- A free cell with a conductivity of 0 is an island by itself, which is insulated unless it leaks.
- A side isn't exposed if it faces a cell that's active but doesn't conduct, or its own cell around a wraparound edge.

**Refusals**
- A single side's surface is refused on a side that isn't exposed even if it's `:insulated`. A bad number is refused even if no side uses it.
- A guess is checked before the grid and the options. Its length comes first, and then its entries in reading order.

**Islands**
- Islands, and the cells of each, are listed in reading order.
- If some islands are unsolvable and others didn't converge, `solve` reports the unsolvable ones.
- If the sum of an island's sources is too large for a float, `net_source` is infinite.
- Tiny sources, inflows and values alone never put an island out of range. It takes overflow, or conductances near the limits of floats: beyond about 1e-270 or 1e270, or about 1e270 apart. Even those pass if nothing flows on the island at all.
- An island is only called out of range once its guess is dropped. So with a limit of 0 cycles, a start whose residual is NaN has run out of cycles, and keeps its values.
- If the cycles run out, and a dropped field's residual ties with the later field's, the island gives the later one.
- A million cells with films or leaks throughout converge within the default cycles, with coefficients from 1e-9 to 1e9 times the conductivity.

**Values and flows**
- A value or a flow that's too small for a float comes back as 0. If a side's flow does, its surface value is its cell's.
- A total or a surface value fails if any flow that it comes from does. That includes a held surface's flow, and for `flow_out_of`, the flows between its own cells.
- A cell with no leak, or one whose coefficient is 0, leaks 0 even if it has no value.
- An inflow's flow is exactly -q if its cell conducts, even if that cell has no value or its island is forgiven a remainder.
