# Notes

## Open questions about the spec
- **How many dimensions?** The spec says only "grid". It's taken to be two-dimensional, with square cells.
- **What is "each boundary"?** It's taken to mean each of the grid's four edges, and the outline of any cells that the caller names, such as the fixed cells of a heater. Flow from one fixed cell to another, or to a fixed edge, counts too.
- **How exactly must sources balance?** 0.1 + 0.2 - 0.3 isn't 0 in floats, so a tiny remainder is allowed. The caller can set how much, even to none.
- **What level does an insulated island have?** Any constant could be added to it, so its mean is set to 0.
- **Are 32 digits enough?** An island with a very large contrast can run out of cycles, sooner if its values are large beside their range. README.md gives the limit. Keeping values relative to a fixed one would lift the second part, but not the first, and would take a third float for each cell.

## Rules that must always hold
1. My fixed cells come back exactly as I gave them.
2. Inactive cells influence nothing: they get no value, and nothing flows through them.
3. An insulated island whose sources don't balance is reported as unsolvable, with its cells, and I'm never handed a field for it.
4. An island is only called converged if its residual on the finest grid is within my tolerance.
5. What happens on one island never changes the answer on another.
6. Nothing is lost on the way: what leaves one cell enters its neighbor, and the flows across the boundaries add up to the sources.

## Other rules that a user would notice
- A conductivity of 0 is allowed. Nothing flows through such a cell, so a free one is an insulated island by itself.
- Cells that touch only at a corner aren't connected.
- Islands, and the cells of each, are listed in reading order.
- If some islands are unsolvable and others didn't converge, `solve` reports the unsolvable ones.
- In a partial solution, an island that ran out of cycles keeps the values that it had reached.
- Sources that don't balance are unsolvable however large they are. If their sum is too large for a float, `net_source` is infinite.
- An island is out of range if the flows through its narrowest bottleneck are too small for floats, even if its other flows aren't. So is one whose range of values is too small, or in which a cell's conductances add up to too much, unless nothing flows on it at all.
- `flow_across` and `flow_out_of` fail if any flow that they add up does. For `flow_out_of`, that includes the flows between its own cells.
- A grid may be empty. It may have at most 2^32 - 1 cells, because the solver numbers them in 32 bits.
