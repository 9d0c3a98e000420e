# Notes

## Open questions about the spec
None.

## Rules that must always hold
1. If my tree fits the budget, I get its exact size, labeled exact. Nothing else is labeled exact.
2. If every node at a depth has as many children as the others there, each probe gives the true node count, however large.
3. The estimates are right on average, whatever categories I choose. Merging branches neither loses weight nor invents it.
4. If a probe was cut off, even a trial's, I'm told, and the estimate has nothing from below the depth limit.
5. If one probe supplies most of an estimate, I'm warned.
6. I'm never told that my tree has fewer nodes, fewer solutions or less cost than there is in the nodes that the exact count listed, at the depths that the estimate covers. That goes for each probe too.
7. If the exact count listed every node down to the depth limit, every probe gives their true nodes, solutions and cost.
8. Adding probes in several lots gives the same report as asking for them all in a single call, with the same seed, however often I read it in between.
9. Asking for a target leaves my estimate right on average, whether it's met or missed.
10. A request never sends more probes than its allowance.
11. A probe never lists the children of more nodes at one depth than the width.
12. If no probe has more categories at any depth than the width, I get the same report as with no width, with the same seed.
13. The order in which I list children doesn't decide which of equally heavy categories go on together.
14. Solutions or cost are never on target if the probes tallied nodes beyond the listed ones and found none there.
15. A probe never lists the children of a node below the depth limit.

Rules 1 to 7 and 11 to 15 hold for an open estimate and a trial as they do for a single call. Rules 1 to 10, 14 and 15 hold at any width.

## Other rules
- The same tree, options and seed give the same report.
- A tree that fits the budget is counted to its bottom, even past the depth limit.
- The nodes that the exact count listed at its last, unfinished depth are tallied exactly, once for an estimate, and every probe includes that tally. Only the rest of that depth is estimated, and probes go on below both parts. The depth still says that it was probed.
- If that depth is below the depth limit, it adds nothing, and `is_solution` and `cost` aren't asked about its nodes.
- A probe that finds only leaves at the depth limit isn't cut off. Finding that out lists the children of its nodes at the limit, and only those that the width lets it keep.
- If the exact count gets past the depth limit and then runs out of budget, every probe is reported as cut off. Those probes call none of my functions, and use no random numbers.
- A probe dominates when it supplies more than half of a total. There's no warning for a single depth.
- A probe gets no credit for the depths that were counted in full, so one that adds little to them doesn't dominate. It does get credit for the listed nodes of the unfinished depth. A lone probe dominates if it supplies most of the total.
- A report's text carries no standing caution about subtrees that every probe missed. README.md gives that limit.
- An estimate can be less than the number of nodes that the probes saw between them, since rule 3 needs the plain average.
- A probe that ends above a depth counts as 0 in that depth's average.
- An amount of 10^12 or more is printed to three significant digits, even if it's exact. `rounded()` has all of its digits.
- An open estimate is given my functions again with each call that probes: all four, with no defaults, and the generator. Nothing checks that they describe the tree that was opened.
- An allowance that's too small is refused even for a tree that fits the budget, and so is a width below 1.
- A request for a target always runs a new trial, even if the estimate is on target already. The trial's report has only its own probes, and no label from an earlier trial.
- If a request fails during its trial, the estimate gains no probes. If it fails later, the estimate keeps those that had finished. Either way, the trial's report is lost.
- A report's text says that a trial's probe was cut off whether or not any of its own were. `cut_off_count()` counts only its own.
- "(none seen by probes)" goes by a report's own probes, even if there's just one. What a trial found doesn't count for the estimate.
- A target's standard error has no upper limit. It's compared with the number that `relative_error` gives, and not with the rounded one that's printed.
- A probe that fails has used up some random numbers, so the probes after it needn't match those of a single call.
- A probe with more categories at a depth than the width lists the children of exactly as many nodes as the width. A category never has less chance of being one of those than a category that stands for fewer nodes.
- The width also applies to the nodes that the exact count left unopened. Those that the count opened itself don't use any of it.
