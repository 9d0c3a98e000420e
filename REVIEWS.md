# Reviews

## 2027-01-08, at 9383945
Tried from a separate project that imports the package:
- Both of the README's programs, which print what it shows. A release whose `children` fails, and nodes that hold text, a Map and a NaN.
- Each option at its edges, the largest cost and allowance, an infinite target, and 20,000 depths.
- 400 random trees with random budgets, limits and widths, against a plain count. The means agreed, the levels added up, no probe was wider than its width, and lots matched a single call.
- Many tied weights, and changing just the width, the budget or the order of the children.

### Bug: with a width, a wide probe can be no better than a narrow one, and far too low with no warning
**Input.** The README's search, with a field `taken: List<Int>` in `Choice` for the numbers taken so far. Pass `category: choice => choice.taken`, `Options { width: 256 }` and seed 1.

**Right answer.** The tree has 5.69e22 nodes, by a separate count. The README says that the places go to categories "at random", and that a width "trades steadiness for time". So 256 nodes at each depth should come much closer than one does, in whatever order the children are listed.

**What it did.** It gave 3.47e21 nodes, 16 times too few, with a standard error of 40% and no warning. These are seeds 1 to 8, with a hash of the path as the category. The last row is the same tree, with the two children of about half of the nodes listed the other way round.

| | Calls of `children` | Nodes | Standard error |
|-|-|-|-|
| Width 1 | about 55,000 | 9.75e20 to 8.03e22. Six are at least 7 times too low | 26% to 96% |
| Width 256 | 16.5 million | 2.54e21 to 7.32e22. Six are at least 7 times too low, four of them with no warning | 24% to 88% |
| Width 256, reordered | 22.6 million | 5.43e22 to 6.51e22 | 6% to 10% |

**A plainer input.** The root is 1, and each `n` below 2^30 has the children `[2 * n, 2 * n + 1]`. The category is `n`, and a solution is a leaf that's a multiple of 4,096, so there are 262,144. Use a width of 1,000 and 100 probes.
- Five of seeds 1 to 8 give "solutions: 0 (none seen)", and the other three give 1.8 to 3.6 million. Reordered as above, all eight give 209,000 to 339,000.
- In one probe with seed 1, at each depth from 21 to 30, the 1,000 nodes whose children were listed were either all first children or all second children.

Nothing here shows that the average over all seeds is wrong. The harm is to the one run that a user makes.

### For the owner to decide
README.md gives the first four as limits.
1. **A width doesn't cap a probe's time when the budget is large.** The tree above, with a width of 4 and 1,000 probes, takes 0.1 s with a budget of 1, 0.9 s with the default, 9 s with 100,000 and 133 s with a million. The ticket asked for "a ceiling on a probe's work".
2. **A width can hide an endless tree, and nothing in the report says that a category was dropped.** Give the root 20,000 children, each with 9,999 leaves and the start of an endless chain, in two categories. With no width, every probe is cut off. With a width of 1 and seed 1, a target of 1% is met, and the report is `:estimated` at 200,020,001 nodes, with a standard error of 0.0% and no warning.
3. **A new generator with the same seed for each lot fakes precision.** In the README's search, 100 such lots of 10 probes take the standard error from 18.1% to 1.7%, though they're the same 10 probes.
4. **Different functions in a later call aren't noticed.** Open the README's search with a cost of 20, and add probes with `unit_cost`. The cost is 5.72e22 and not 1.14e24, with no warning.
5. **Reading the report takes time in proportion to all of the probes so far.** The README says to read it "whenever you like". After each of 1,000 lots of one probe, that takes 0.2 s in all. For 10,000 lots it's 18 s, and for 20,000 it's 73 s.
6. **An importing project can't compare two reports with `==`.** The compiler refuses, since an `Amount` can't be compared outside the package.
