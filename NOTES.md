# Notes

## Open questions about the spec
None.

## Rules that must always hold
These hold for a single call, an open estimate and a trial, at any width.

1. If my tree fits the budget, I get its exact size, labeled exact, even if it goes below the depth limit. Nothing else is labeled exact.
2. If every node at a depth has as many children as the others there, each probe gives the true node count, however large.
3. The estimates are right on average, whatever categories I choose, and whether a target is met or missed. A probe neither loses weight nor invents it.
4. If a probe was cut off, even a trial's, I'm told, and the estimate has nothing from below the depth limit.
5. If one probe supplies most of an estimate, I'm warned.
6. No probe or total gives fewer nodes, fewer solutions or less cost than there is in the nodes that the exact count listed, down to the depth limit. If those are all of the nodes down to there, every probe gives their true figures.
7. The same tree, options and seed give the same report, whether I ask for its probes in a single call or in several lots, however often I read it in between.
8. A request never sends more probes than its allowance.
9. A probe never lists the children of a node below the depth limit, or of more nodes at one depth than the width.
10. If no probe has more categories at any depth than the width, I get the same report as with no width, with the same seed.
11. The order in which I list children doesn't decide which of equally heavy categories go on together.
12. Solutions or cost are never on target if the probes tallied nodes beyond the listed ones and found none there.

## Other rules
- Probes go on below the listed nodes of the unfinished depth, as well as below the rest of that depth.
- If the exact count lists a node below the depth limit and then runs out of budget, every probe is cut off. Those probes call none of my functions and use no random numbers, and `is_solution` and `cost` aren't asked about the nodes of the unfinished depth.
- A probe that finds only leaves at the depth limit isn't cut off. It only looks at the nodes there that the width lets it keep.
- A probe with more categories than the width goes on from exactly that many. The heaviest gets a place and keeps its weight if it has at least an even share of the weight per place, and that's repeated with what's left. The other places go to different categories, with chances in proportion to their weights, and those share the remaining weight as evenly as whole numbers allow.
- The width applies to the nodes that the exact count left unopened. Those that the count opened itself don't use any of it.
- Warnings are for totals, and not for single depths. A probe gets credit for the listed nodes of the unfinished depth, but none for the depths that were counted in full. Even a lone probe can dominate.
- Each figure is the plain average of all the probes. So a probe that ends above a depth counts as 0 there, and an estimate can be less than the number of nodes that the probes saw between them.
- An amount of 10^12 or more is printed to three significant digits, even if it's exact. `rounded()` has all of its digits.
- An allowance that's too small is refused even for a tree that fits the budget, and so is a width below 1.
- A request for a target runs a new trial even if the estimate is on target already. The trial's report has only its own probes, and no label from an earlier trial.
- `cut_off_count()` and "(none seen by probes)" go by a report's own probes, even if there's just one, and not by a trial's. The text says that a trial's probe was cut off whether or not any of the report's own were.
- A target's standard error has no upper limit. It's compared with the number that `relative_error` gives, and not with the rounded one that's printed.
- If a request fails, its trial's report is lost, and if that's during the trial, the estimate gains no probes.
- A probe that fails has used up some random numbers, so the probes after it needn't match those of a single call.
