# Notes

## Open questions about the spec
None.

## Rules that must always hold
1. If my tree fits the budget, I get its exact size, labeled exact. Nothing else is labeled exact.
2. If every node at a depth has as many children as the others there, each probe gives the true node count, however large.
3. The estimates are right on average, whatever categories I choose. Merging branches neither loses weight nor invents it.
4. If a probe was cut off, I'm told, and the estimate has nothing from below the depth limit.
5. If one probe supplies most of an estimate, I'm warned.
6. I'm never told that my tree has fewer nodes, fewer solutions or less cost than there is in the nodes that the exact count listed, at the depths that the estimate covers. That goes for each probe too.
7. If the exact count listed every node down to the depth limit, every probe gives their true nodes, solutions and cost.

## Other rules
- The same tree, options and seed give the same report.
- A tree that fits the budget is counted to its bottom, even past the depth limit.
- The nodes that the exact count listed at its last, unfinished depth are tallied exactly, once for an estimate, and every probe includes that tally. Only the rest of that depth is estimated, and probes go on below both parts. The depth still says that it was probed.
- If that depth is below the depth limit, it adds nothing, and `is_solution` and `cost` aren't asked about its nodes.
- A probe that finds only leaves at the depth limit isn't cut off. Finding that out lists the children of its nodes at the limit.
- If the exact count gets past the depth limit and then runs out of budget, every probe is reported as cut off.
- A probe dominates when it supplies more than half of a total. There's no warning for a single depth.
- A probe gets no credit for the depths that were counted in full, so one that adds little to them doesn't dominate. It does get credit for the listed nodes of the unfinished depth. A lone probe dominates if it supplies most of the total.
- A report's text carries no standing caution about subtrees that every probe missed. README.md gives that limit.
- An estimate can be less than the number of nodes that the probes saw between them, since rule 3 needs the plain average.
- A probe that ends above a depth counts as 0 in that depth's average.
- An amount of 10^12 or more is printed to three significant digits, even if it's exact. `rounded()` has all of its digits.
