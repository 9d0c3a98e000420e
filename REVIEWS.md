# Reviews

## 2027-01-08, at 9383945
Tried from a separate project that imports the package:
- Both of the README's programs, which print what it shows. A release whose `children` fails, and nodes that hold text, a Map and a NaN.
- Each option at its edges, the largest cost and allowance, an infinite target, and 20,000 depths.
- 400 random trees with random budgets, limits and widths, against a plain count. The means agreed, the levels added up, no probe was wider than its width, and lots matched a single call.
- Many tied weights, and changing just the width, the budget or the order of the children.

### Bug: with a width, a wide probe can be no better than a narrow one, and far too low with no warning
**Input.** The README's search, with a field `taken: List<Int>` in `Choice` for the numbers taken so far. Pass `category: choice => choice.taken`, `Options { width: 256 }` and seed 1.

**Right answer.** The tree has 5.69e22 nodes, by a separate count. The README says that the places go to categories "at random", and that a width "trades steadiness for time". So 256 nodes at each depth should come much closer than one does, in whatever order the children are listed.

**What it did.** It gave 3.47e21 nodes, 16 times too few, with a standard error of 40% and no warning. These are seeds 1 to 8, with a hash of the path as the category. The last row is the same tree, with the two children of about half of the nodes listed the other way round.

| | Calls of `children` | Nodes | Standard error |
|-|-|-|-|
| Width 1 | about 55,000 | 9.75e20 to 8.03e22. Six are at least 7 times too low | 26% to 96% |
| Width 256 | 16.5 million | 2.54e21 to 7.32e22. Six are at least 7 times too low, four of them with no warning | 24% to 88% |
| Width 256, reordered | 22.6 million | 5.43e22 to 6.51e22 | 6% to 10% |

**A plainer input.** The root is 1, and each `n` below 2^30 has the children `[2 * n, 2 * n + 1]`. The category is `n`, and a solution is a leaf that's a multiple of 4,096, so there are 262,144. Use a width of 1,000 and 100 probes.
- Five of seeds 1 to 8 give "solutions: 0 (none seen)", and the other three give 1.8 to 3.6 million. Reordered as above, all eight give 209,000 to 339,000.
- In one probe with seed 1, at each depth from 21 to 30, the 1,000 nodes whose children were listed were either all first children or all second children.

Nothing here shows that the average over all seeds is wrong. The harm is to the one run that a user makes.

### For the owner to decide
README.md gives the first four as limits.
1. **A width doesn't cap a probe's time when the budget is large.** The tree above, with a width of 4 and 1,000 probes, takes 0.1 s with a budget of 1, 0.9 s with the default, 9 s with 100,000 and 133 s with a million. The ticket asked for "a ceiling on a probe's work".
2. **A width can hide an endless tree, and nothing in the report says that a category was dropped.** Give the root 20,000 children, each with 9,999 leaves and the start of an endless chain, in two categories. With no width, every probe is cut off. With a width of 1 and seed 1, a target of 1% is met, and the report is `:estimated` at 200,020,001 nodes, with a standard error of 0.0% and no warning.
3. **A new generator with the same seed for each lot fakes precision.** In the README's search, 100 such lots of 10 probes take the standard error from 18.1% to 1.7%, though they're the same 10 probes.
4. **Different functions in a later call aren't noticed.** Open the README's search with a cost of 20, and add probes with `unit_cost`. The cost is 5.72e22 and not 1.14e24, with no warning.
5. **Reading the report takes time in proportion to all of the probes so far.** The README says to read it "whenever you like". After each of 1,000 lots of one probe, that takes 0.2 s in all. For 10,000 lots it's 18 s, and for 20,000 it's 73 s.
6. **An importing project can't compare two reports with `==`.** The compiler refuses, since an `Amount` can't be compared outside the package.

## 2027-01-08, at 5af1603
A second review, of what the first didn't try. Its bug is still open. These went right, from a separate project that imports the package:
- The demo, against the known counts for 8, 16 and 24 queens.
- Texts, tuples, variants, Lists and huge Ints as categories, and Frozen nodes. The same grouping gave the same node count.
- Weights on each side of 2^64, and up to 3^200, with widths of 1 and 2, against known solution counts.
- The standard error, against a separate formula on 300 trees. In the README's search, 188 of 200 seeds met a target of 5%, and all of those were within 10% of the truth.
- A request that fails at each of its calls of `children` in turn, cancelling by the clock, and going on from a copy of an open estimate.
- The importing project's own `stet test` and `stet prove deps`.

### Bug: with a shallow depth limit, probes spend minutes below it, on a report that's already settled
**Input.** The root is 1, and each `n` has the children `[2 * n, 2 * n + 1]`. The category is `n % 200`, and a call of `children` takes 1 ms. Pass `Options { depth_limit: 5 }` and seed 1.

**Right answer.** 63 nodes, with every probe cut off, in about the 5 s that the exact count takes. The count gets past the limit, and NOTES.md says that its last depth then "adds nothing" and that every probe is cut off, so no further call can change the report. The README lets the count go below the limit, but says of a probe only that it "lists the children of its nodes at the limit".

**What it did.** It gave that report after 205 s. The probes called `children` 200,000 times, and every call was for a node below the limit.

It's worse with more categories, even if `children` costs nothing. These have `n` as the category, so there are at most 32 at any depth that the estimate covers. All four print the same report.

| Budget | Exact count | Probes' calls of `children` | Below the limit | Whole estimate |
|-|-|-|-|-|
| 63 | under 1 ms | 31,000 | none | 6 ms |
| 10,000, the default | under 1 ms | 3.2 million | all | 0.9 s |
| 100,000 | 7 ms | 15.5 million | all | 6 s |
| 600,000 | 40 ms | 224 million | all | 76 s |

The figures are right. The harm is to someone who sets a low limit to get a quick first look.

### For the owner to decide
README.md gives the first as a limit, in general terms.
1. **One solution near the root makes a target count as met, though no probe found any.** Take the tree above, ending with the leaves from 2^30 up, and one category. The solutions are the 16,384 leaves that are multiples of 65,536. Ask for solutions to 50%, with an allowance of a million. Seeds 1 to 4 use at least 768,000 probes, and give 10,486 to 23,069. Now make node 2 a solution as well. All four stop after 3,000 probes, with the target met, "solutions: 1 (standard error 0.0%)" and no warning. That reads as a sure answer, where the same probes would otherwise have said "none seen".
2. **`depth_table()` can take far longer than the estimate.** For an endless binary tree, it takes 2 s with a limit of 20,000, 18 s with 50,000 and 98 s with 100,000. The last estimate, of 2 probes, took 3 s. At the default limit, the table takes 3 ms.
3. **Estimating a wide, shallow tree can be slower than counting it.** Give the root two children with a million leaves each. The default options take 11 s, since each probe lists a million leaves again. With a budget of 3 million, it's counted exactly in 0.1 s.

## Since then
The ticket "Unsteady wide probes, false certainty and two long waits" settled all of the above. Both bugs are fixed, and so are the target that one solution could meet and the slow table. README.md gives the time to read a report, and wide, shallow trees, as limits. The other questions stand as built.
