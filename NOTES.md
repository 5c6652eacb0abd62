# Notes

## Open questions about the spec
- **Does an inflow have a flow if its cell has no value?** It's taken to, since the flow out is exactly -q and needs no value, just as an insulated side's is 0. That side's surface value is missing.
- **What's an inflow's flow if its island is forgiven a remainder?** It gives up its share while the field is found, as any source does, but its flow is still reported as exactly -q.
- **What if a leak is given to an inactive cell?** The ticket doesn't list that as a refusal, and says that such a cell holds no numbers. So the leak isn't kept, and a cell that's made inactive loses the one it had.

## Rules that must always hold
1. My fixed cells come back exactly as I gave them.
2. Inactive cells influence nothing: they hold no numbers, get no value, and nothing flows through them. What crosses the outline goes to the surroundings.
3. An insulated island whose sources and inflows don't balance is reported as unsolvable, with its cells, and I'm never handed a field for it.
4. An island is only called converged if its residual on the finest grid, which covers all of its flows, is within my tolerance.
5. What happens on one island never changes the answer on another.
6. Nothing is lost on the way: what leaves one cell enters its neighbor, and the free cells' sources and what the fixed cells give off add up to the flows across the edges, the outline and the leaks.
7. An ambient value behind a coefficient of 0 influences nothing.
8. A grid with no film, inflow, leak, outline surface or single side's surface gets the answers that it got before those existed, bit for bit, in about the same time and memory.

## Other rules that a user would notice
- A conductivity of 0 is allowed. Nothing flows through such a cell's sides, so a free one is an island by itself, which is insulated unless it leaks.
- A side isn't exposed if it faces an active cell, even one that doesn't conduct, or its own cell around a wraparound edge.
- A single side's surface is refused on a side that isn't exposed even if it's `:insulated`. A bad number is refused even if no side uses it.
- Flow from one fixed cell to another, or to the surroundings, counts like any other.
- Cells that touch only at a corner aren't connected.
- Islands, and the cells of each, are listed in reading order.
- If some islands are unsolvable and others didn't converge, `solve` reports the unsolvable ones.
- In a partial solution, an island that ran out of cycles keeps the values that it had reached.
- Sources that don't balance are unsolvable however large they are. If their sum is too large for a float, `net_source` is infinite.
- An island is out of range if the flows through its narrowest bottleneck are too small for floats, even if its other flows aren't. So is one whose range of values is too small, or in which a cell's conductances add up to too much, unless nothing flows on it at all.
- A total fails if any flow that it adds up does. For `flow_out_of`, that includes the flows between its own cells.
- A surface value fails with `Overflow` if its side's flow does, even on a held surface.
- A cell with no leak, or one whose coefficient is 0, leaks 0 even if it has no value.
- A million cells with films or leaks throughout converge within the default cycles, with coefficients from 1e-9 to 1e9 times the conductivity.
- A grid may be empty. It may have at most 2^32 - 1 cells, because the solver numbers them in 32 bits.
