# Notes

## Open questions about the spec
- **Does the depth limit apply to a tree that fits the exact budget?** The spec promises an exact count with no exception, and speaks of the limit only for probes. So such a tree is counted to its bottom, however deep. Any other tree is reported only down to the limit.
- **When does one probe dominate?** The spec gives no threshold. We warn when one probe supplies more than half of the estimated nodes, solutions or cost.

## Rules that must always hold
1. If my tree fits the budget, I get its exact size, labeled exact. Nothing else is labeled exact.
2. If every node at a depth has as many children as the others there, each probe gives the true node count, however large.
3. The estimates are right on average, whatever categories I choose. Merging branches neither loses weight nor invents it.
4. If a probe was cut off, I'm told, and the estimate has nothing from below the depth limit.
5. If one probe supplies most of an estimate, I'm warned.
6. I'm never told that my tree has fewer nodes than were already seen in it, at the depths that the estimate covers.
