# Notes

## Open questions about the spec
- **Does the depth limit apply to a tree that fits the exact budget?** The spec promises an exact count with no exception, and speaks of the limit only for probes. So such a tree is counted to its bottom, however deep. Any other tree is reported only down to the limit. The price is that the limit doesn't protect the caller's functions: with `n => [n * 2]` and a limit of 40, the count goes on until that overflows. The alternative is to stop the count at the limit, and call such a tree cut off.
- **When does one probe dominate?** The spec gives no threshold. We warn when one probe supplies more than half of the estimated nodes, solutions or cost. So there's no warning if two lucky probes supply half each, or if one supplies all of a single depth. The alternative is a lower threshold, or a warning for each depth.
- **Should the nodes that the exact count listed at its last, unfinished depth be tallied exactly?** Every probe includes their number, but only samples their solutions and cost. So a root with 10,000 leaves, of which one costs 10^9, is usually given a cost of 10,001 with an error of 0.0%. That's right on average. The alternative is to ask about each of those nodes once.
- **Should an estimate say that it may have missed something?** A tree in which each inner node has a leaf and another inner node never ends, yet with a depth limit of 6,000 it's `:estimated` at about 10,000 nodes, with an error under 1% and no warning, as every probe soon takes a leaf. README.md says that this can happen, but the report doesn't. The alternative is a caution in every estimate's text.

## Rules that must always hold
1. If my tree fits the budget, I get its exact size, labeled exact. Nothing else is labeled exact.
2. If every node at a depth has as many children as the others there, each probe gives the true node count, however large.
3. The estimates are right on average, whatever categories I choose. Merging branches neither loses weight nor invents it.
4. If a probe was cut off, I'm told, and the estimate has nothing from below the depth limit.
5. If one probe supplies most of an estimate, I'm warned.
6. I'm never told that my tree has fewer nodes than the exact count saw in it, at the depths that the estimate covers.

## Other rules
- The same tree, options and seed give the same report.
- A probe that finds only leaves at the depth limit isn't cut off. Finding that out lists the children of its nodes at the limit.
- If the exact count gets past the depth limit and then runs out of budget, every probe is reported as cut off.
- A probe gets no credit for the depths that were counted exactly, so one that adds little to them doesn't dominate. A lone probe does if it supplies most of the total.
- An estimate can be less than the number of nodes that the probes saw between them, since rule 3 needs the plain average.
- A probe that ends above a depth counts as 0 in that depth's average.
- An amount of 10^12 or more is printed to three significant digits, even if it's exact. `rounded()` has all of its digits.
