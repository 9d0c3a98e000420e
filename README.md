# sizeup
Will that exhaustive search take a minute or a century? sizeup estimates a tree's nodes, solutions and cost without exploring it. It counts the top exactly, and sends random probes down the rest. At each depth, a probe merges similar branches into one weighted representative, which steadies the estimate. The method is Knuth's (1975), with Chen's categories (1992).

## Use it
Add the package with `stet add PATH_TO_THIS_FOLDER local/sizeup`. This program sizes up a search for the sets of numbers from 1 to 100 that add up to 1,000:

```stet
import random
import local/sizeup

// The numbers up to `last` have been taken or skipped, and those that were taken add up to `sum`.
data Choice { last: Int, sum: Int }

fn next_choices(choice: Choice) -> List<Choice> {
  last = choice.last + 1
  if last > 100 or choice.sum + last > 1000 { return [] }
  [Choice { last, sum: choice.sum }, Choice { last, sum: choice.sum + last }]
}

fn main() {
  var rng = random.new(1)
  report = sizeup.estimate(
    Choice { last: 0, sum: 0 },
    next_choices,
    edit rng,
    is_solution: choice => choice.sum == 1000,
    cost: _ => 20,  // nanoseconds
    category: choice => choice.sum / 25,
  )

  Console.print("{report}")
  match report.total {
    :exact(total) | :estimated(total) => Console.print("That's {total.cost} ns.")
    :cut_off(_) => Console.print("The tree goes below the depth limit, so its cost isn't known.")
  }
}
```
```text
Estimated from 1,000 probes, which reached depth 100:
  nodes: 5.72e22 (standard error 1.4%)
  solutions: 6.38e20 (standard error 3.6%)
  cost: 1.14e24 (standard error 1.4%)
That's 1.14e24 ns.
```

demo/main.stet does the same for the n queens puzzle, and turns the cost into days or years. Build it with `stet build demo/main.stet -o tmp/demo`.

## Go on probing, or probe to a target
`open` does the exact count once, and leaves the probing to you. With the same `Choice` and `next_choices`:

```stet
fn is_solution(choice: Choice) -> Bool { choice.sum == 1000 }
fn cost(_choice: Choice) -> sizeup.Cost { 20 }
fn category(choice: Choice) -> Int { choice.sum / 25 }

fn main() {
  var rng = random.new(1)
  var search = sizeup.open(Choice { last: 0, sum: 0 }, next_choices, is_solution, cost, category)

  // Add probes in lots, and read the report whenever you like.
  for lot in [400, 600] {
    search.add_probes(lot, next_choices, edit rng, is_solution, cost, category)
    if search.report() is some(report) { Console.print("{report}") }
  }

  // Or ask for the solutions to 2%, with no more than 30,000 further probes.
  target = sizeup.Target { measure: :solutions, error: 0.02, allowance: 30_000 }
  outcome = search.reach(target, next_choices, edit rng, is_solution, cost, category)
  Console.print(if outcome.is_met { "The target was met." } else { "The target was missed." })
  if search.report() is some(report) { Console.print("{report}") }
}
```
```text
Estimated from 400 probes, which reached depth 100:
  nodes: 5.73e22 (standard error 2.3%)
  solutions: 6.12e20 (standard error 5.7%)
  cost: 1.15e24 (standard error 2.3%)
Estimated from 1,000 probes, which reached depth 100:
  nodes: 5.72e22 (standard error 1.4%)
  solutions: 6.38e20 (standard error 3.6%)
  cost: 1.14e24 (standard error 1.4%)
The target was met.
Estimated from 9,000 probes, which reached depth 100:
  nodes: 5.64e22 (standard error 0.4%)
  solutions: 6.33e20 (standard error 1.1%)
  cost: 1.13e24 (standard error 0.4%)
```

`open` takes what `estimate` does, apart from the generator. Stet can't keep a closure, so `add_probes` and `reach` take your functions again, and those have to give the same answers as before. For one that you left out of `open`, pass `sizeup.no_solutions`, `sizeup.unit_cost` or `sizeup.one_category`. Keep to one generator, since a new one with the same seed would repeat the same probes. Lots then give the same report as one call of `estimate`.

`report()` is none until there's a probe, unless the tree fits the budget. Such a tree never gets a probe, and meets any target with no trial. If `children` fails, the failure is passed on, the probes that had finished stay, and you can go on.

A report is on target if the measure's standard error is no more than `error`, which is above 0, and no probe dominates that measure. With no standard error, it isn't. `reach` works in two stages, which together send no more probes than the `allowance`. That has to be at least three times the options' `probes`.
1. A trial starts with the options' `probes`. It doubles its total until it's on target, or doubling would take it past a third of the allowance. Its report is `outcome.trial`, and its probes never enter the estimate's figures.
2. The estimate gains twice as many fresh probes as the trial had if that got on target, and otherwise the rest of the allowance. `outcome.is_met` says that both reports are on target.

Once a trial's probe has been cut off, the estimate's total is labeled `:cut_off` from then on, even if the request failed. The label doesn't affect `is_met`.

There are three limits:
- **Stopping because of what the figures show, or by the clock, can skew them.** They look steadiest before a rare, large subtree is found, and the clock tends to run out during a long probe. So choose your lots in advance, or ask for one target and keep the estimate whether it's met or missed. Asking again until it's met is stopping by the figures too.
- **A target can be met while every probe has missed a large subtree.** The standard error only knows what the probes saw.
- **Reading a report takes time in proportion to its probes.** Reading it after each of 10,000 lots of one probe took 18 seconds, so read it less often as it grows.

## Limit how wide a probe gets
A probe lists the children of one node per category at each depth. If you can't tell how many categories there will be, pass `options: sizeup.Options { width: 41 }`. No probe then lists the children of more than 41 nodes at one depth, whether it's a single call's, an open estimate's or a trial's. The exact count isn't limited. If no probe ever has more categories than the width, the report is the same as without it.

Where a probe has more, it tallies them all, and then chooses just as many to go on as the width. It goes by their weights, which are how many nodes they stand for:
1. The heaviest category gets a place, and keeps its weight, if it has at least an even share of the weight per place. That's repeated with the weight and the places that are left.
2. The other places go to different categories, at random, each with a chance in proportion to its weight. Those that are chosen share all of the remaining weight, as evenly as whole numbers allow. The order in which you list children has no say in which of them go on together.

Say that the width is 3, and the weights are 80, 8, 6, 4 and 2. The first is sure to go on. Two of the others do, with chances of 80%, 60%, 40% and 20%, and each then stands for 10 nodes. No weight is lost or invented, so estimates stay right on average.

- **A width trades steadiness for time.** With `choice.sum` as the category in the search above, a width of 41 is about ten times as fast as none, but the nodes' standard error goes from 0 to between 10% and 50%, for most seeds. Coarser categories do better for the same work, since they merge nodes that are alike. A light category can also be dropped, even one that you gave to a rare branch.
- **It limits the calls of `children`, and not what they return.** A probe still sorts all of those children into categories, and asks `is_solution` and `cost` about one node of each. It also goes through all of the categories where the exact count stopped.

## What you pass
`estimate(root, children, edit rng)` needs nothing more. A node is any value that can be copied and holds no borrows. If `children` fails, so does `estimate`, which is a way to cancel it. The rest is optional:

| Argument | What it is | Default |
|-|-|-|
| `is_solution` | Whether a node is a solution. It needn't be a leaf | None is |
| `cost` | The cost of visiting one node, as a whole number of your own unit, 0 or more | 1 |
| `category` | Any Map key. Give the same one to nodes whose subtrees should be about as large | One for all |
| `options` | `sizeup.Options { exact_budget: 10_000, probes: 1000, depth_limit: 1000, width: none }`, or some of those fields. The first two are 1 or more, and the limit is from 0 to 2^56. The width is 1 or more, or none for no limit | Those values |

Any categories give estimates that are right on average, and good ones give steadier estimates. A probe lists the children of one node per category at each depth, so keep to tens or hundreds, or set a width. If every node has its own category and there's no width, each probe is the whole search.

A wide, shallow tree can take longer to estimate than to count, since each probe lists a large family again. A root with two children, with a million leaves each, took 11 seconds, against 0.1 with an `exact_budget` of 3 million.

The depth limit bounds the estimate, and not the nodes that your functions are given. The exact count goes as deep as its budget lasts, and a probe lists the children of its nodes at the limit. If your functions can't handle a deep node, have `children` stop there. A probe never lists the children of a node below the limit, and lists none at all once the exact count has listed such a node.

## What you get
| In the report | What it is |
|-|-|
| `total` | The `nodes`, `solutions` and `cost`, inside a label. `:exact` means that the tree has no more nodes than the budget. `:cut_off` means that a probe, or a trial's, was stopped by the depth limit, so the figures leave out what's below it. Otherwise it's `:estimated` |
| `total_reached()` | Those figures, whatever their label |
| `levels` | The same figures for each depth that was reached, with the root at 0. Each says whether it was counted, or how many probes reached it |
| `warnings` | One for each of nodes, solutions and cost of which a single probe supplies more than half |
| `probes`, `cut_off_count()` | Each probe's own totals, its depth and whether it was cut off, and how many were |
| `has_cut_off_trial` | Whether a trial for this estimate had a probe cut off. The text says so too |
| `listed` | The true figures of the nodes that the exact count listed, at the depths that the report covers |
| `relative_error(:nodes)` | A total's standard error, as a fraction of it, if it has one. Also `:solutions` and `:cost` |
| `"{report}"`, `depth_table()` | A summary, and the levels as a table |

Each figure is an `Amount`, an exact fraction that can't overflow. Print it, or call `rounded()` for a `big.Integer` or `to_float()` for an optional F64.

In a tree that's over the budget, the exact count stops while it's listing some depth. The nodes that it listed there are tallied exactly, once, and every probe includes their true figures, unless that depth is below the limit. Only the rest of the depth is estimated, and probes go on below both parts. That depth still says that it was probed, and the total is never `:exact`, even if the listed nodes turn out to be all that there is.

A total has no standard error if it's an estimate of 0, whose line ends "(none seen)", or if it's from a single probe. Nor do the solutions, if some probe tallies nodes beyond the listed ones and no probe finds a solution among them. Their line then ends "(none seen by probes)", unless the total is 0, and they can't be on target. The same goes for cost.

Probes know nothing of a subtree that all of them miss. If rare branches hold most of your tree, the estimate is usually too low, and may come with a small error and no warning. Give such branches a category of their own. For the same reason, an estimate of 0 solutions doesn't mean that there are none, and `:estimated` doesn't mean that the tree ends above the depth limit, or at all.

## What's proved, and what's tested
The proofs compare a report with the tree itself, whatever the random numbers and the width are. Outside the cases below, they don't say how close an estimate is. Most of the claims are at the top of `estimate`, `add_probes` and `reach`, in sizeup.stet.

Proved for a single call, for an open estimate at any point, and for a trial:
- A report is labeled `:exact` if the tree fits the budget, and never otherwise. Its nodes, solutions and cost are then true, in all and at each depth.
- Any other report counts as many whole depths from the top as the budget and the depth limit allow. A depth that says it was counted has its true figures.
- If the nodes at each depth all have the same number of children, every probe gives the true node count down to the depth limit. It gives the true cost too if the nodes at each depth all cost the same, and likewise for solutions.
- A probe is marked as cut off only at the depth limit, and only if the tree goes on below it. Any other probe ends at a depth that has a leaf.
- The total is labeled `:cut_off` exactly when a probe is marked or a trial's was. Only an exact report has levels below the limit.
- An estimate has all the probes that you asked for, and its total is the exact mean of theirs. `rounded()` gives the nearest whole number.
- No probe gives fewer nodes, fewer solutions or less cost than there is in the nodes that the exact count listed down to the depth limit, so neither does their mean.
- In a report that isn't exact, `listed` has the true figures of just those nodes. If some probe gives more nodes than that, and none gives more solutions, the report isn't on target for solutions. The same goes for cost.
- If the exact count listed every node down to the depth limit, every probe gives their true nodes, solutions and cost.
- Nodes, solutions and cost each get a warning exactly when one probe supplies more than half of the total, with no credit for the depths that were counted in full. The warning names that probe.

Proved in part:
- A probe never lists the children of more nodes at one depth than the width. It's proved that it chooses no more nodes than that to go on from. That it calls `children` just once for each, and for no others, is only tested.
- A probe never lists the children of a node below the depth limit. It's proved that it chooses no such node to go on from, and none at all once the exact count has listed one. That it calls `children` for no others is only tested.
- A width that's never exceeded leaves the report the same. It's proved that applying the width changes nothing at a depth that's within it, and uses no random numbers. That the whole report is the same is only tested.
- A probe neither loses weight nor invents it, where a node's weight is how many nodes it stands for. It's proved that a depth's total is each parent's weight times its number of children, added up, and that the width keeps that total. That each category gets the right share is only tested.

Proved for open estimates and targets:
- `open` sends no probes, `add_probes` adds just as many as you asked for, and no call changes the earlier ones. There's a report exactly when the tree fits the budget or has a probe. A tree that fits gets no probe, and meets any target with no trial.
- `reach` sends no more probes than its allowance. Its trial has at least the options' `probes` and at most a third of the allowance, and stops only when it's on target or can't double.
- The estimate gains twice as many probes as the trial had if that got on target, and otherwise the rest of the allowance. The target is met exactly when both reports are on target.
- A trial labels the estimate `:cut_off` exactly when one of the trial's probes is cut off, and no later call removes the label.

Where the proofs stop:
- They're checked for a tree of any shape whose nodes and categories are Ints (proved.stet), and for the trees of the demo and of the scripts in test/ and slow/. They take your functions to give the same answer each time, in every call, and not to fail.
- They cover the calls that return, and don't show that a call ends or never panics. They assume the claims of std and `big`.

Only tested, as well as the parts named above:
- Estimates are right on average. On generated trees of ten nodes, a test goes through every outcome of a probe's random choices, with and without a width, and another shows that `estimate` reports the mean of those same probes. The choices' odds are tested by sampling. One run can still be far from the average.
- Where a probe has more categories than the width, it goes on from exactly as many nodes as the width.
- The width favors the heavier categories as described, and each category keeps its weight on average. A test goes through every outcome for up to eight of them.
- The order of the children doesn't decide which categories go on together. Tests go through every outcome for four and five of them. slow/wide_search.stet, which is run by hand, tries the search above both ways round.
- Your categories reach the probes, and so do costs and solutions that vary within a depth. With a category for each node and no width, every figure has to match a plain count.
- A probe is marked as cut off whenever the limit shortened it, even if the tree has a leaf at that depth too.
- The figures for the depths that were probed, including that the listed nodes are shown at their own depth, and that the levels add up to the total.
- The listed nodes are tallied once for an estimate, and not by each probe.
- Lots give the same report as a single call with the same seed, however often it's read.
- A target leaves the estimate right on average. On generated trees, the trial and the probes that the estimate gains have to match separate calls of `estimate`, and one skewed tree's mean is checked over 20,000 seeds.
- Whether a report is on target, apart from the rule above, and that a trial doubles and stops at the first total that is.
- A seed repeats its report, and a failure in `children` is passed on. An open estimate then keeps its finished probes and a trial's label, and nothing of the unfinished probe.
- Which totals have a standard error. On generated trees, a test works that out from the nodes that the probes ask about.
- A warning's share, the standard errors, `to_float()` and the text. A script checks that the tables of four very deep estimates take no longer than the estimates did.

Checked at run time, where it isn't proved: that a cost is 0 or more, that the options, a number of probes and a target are in range, and that no weight or amount is negative. Breaking one of those is a panic.
