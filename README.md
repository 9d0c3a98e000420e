# sizeup
Will that exhaustive search take a minute or a century? This Stet package estimates the nodes, solutions and cost of a tree without exploring it. It counts the top of the tree exactly, and sends random probes down the rest. At each depth, a probe merges the nodes of each category into one representative, whose weight is how many nodes it stands for. The method is Knuth's (1975), with Chen's categories (1992).

## Estimate a search
Add the package with `stet add PATH_TO_THIS_FOLDER local/sizeup`. This program sizes up a search for the sets of numbers from 1 to 100 that add up to 1,000:

```stet
import random
import local/sizeup

// The numbers up to `last` have been taken or skipped, and those that were taken add up to `sum`.
data Choice { last: Int, sum: Int }

fn next_choices(choice: Choice) -> List<Choice> {
  last = choice.last + 1
  if last > 100 or choice.sum + last > 1000 { return [] }
  [Choice { last, sum: choice.sum }, Choice { last, sum: choice.sum + last }]
}

fn main() {
  var rng = random.new(1)
  report = sizeup.estimate(
    Choice { last: 0, sum: 0 },
    next_choices,
    edit rng,
    is_solution: choice => choice.sum == 1000,
    cost: _ => 20,  // nanoseconds
    category: choice => choice.sum / 25,
  )

  Console.print("{report}")
  match report.total {
    :exact(total) | :estimated(total) => Console.print("That's {total.cost} ns.")
    :cut_off(_) => Console.print("The tree goes below the depth limit, so its cost isn't known.")
  }
}
```
```text
Estimated from 1,000 probes, which reached depth 100:
  nodes: 5.72e22 (standard error 1.4%)
  solutions: 6.38e20 (standard error 3.6%)
  cost: 1.14e24 (standard error 1.4%)
That's 1.14e24 ns.
```

demo/main.stet does the same for the n queens puzzle, and turns the cost into days or years. Run it with `stet build demo/main.stet -o tmp/demo && tmp/demo`.

### What you pass
`estimate(root, children, edit rng)` needs nothing more. A node is any value that can be copied and holds no borrows. If `children` fails, so does `estimate`, which is a way to cancel it. The other arguments are optional.

| Argument | What it is | Default |
|-|-|-|
| `is_solution` | Whether a node is a solution. It needn't be a leaf | None is |
| `cost` | The cost of visiting a node, as a whole number of your own unit, 0 or more | 1 |
| `category` | Any Map key. Give the same one to nodes whose subtrees should be about as large | One for all |
| `options` | A `sizeup.Options`, with any of the next four fields | |
| `exact_budget` | How many nodes may be counted exactly, 1 or more | 10,000 |
| `probes` | How many probes to send, 1 or more | 1,000 |
| `depth_limit` | The deepest depth to estimate, from 0 (the root's) to 2^56 | 1,000 |
| `width` | The most nodes at one depth whose children a probe may list, 1 or more | No limit |

Any categories give estimates that are right on average, and good ones give steadier estimates.

### What you get
| In the report | What it is |
|-|-|
| `total` | The `nodes`, `solutions` and `cost`, inside a label. `:exact` means that the tree fits the budget. `:cut_off` means that the depth limit stopped a probe, so the figures leave out what's below it. Otherwise it's `:estimated` |
| `total_reached()` | Those figures, whatever their label |
| `levels` | The figures for each depth that was reached, and whether it was counted or how many probes reached it |
| `warnings` | One for each of nodes, solutions and cost that a single probe dominates, by supplying more than half |
| `probes`, `cut_off_count()` | Each probe's own totals, its depth and whether it was cut off, and how many were |
| `has_cut_off_trial` | Whether a trial (see below) had a probe cut off |
| `listed` | The true figures of the nodes that the exact count listed, at the depths that the report covers |
| `relative_error(:nodes)` | A total's standard error, as a fraction of it. It also takes `:solutions` and `:cost` |
| `"{report}"`, `depth_table()` | A summary, and the levels as a table |

Each figure is an `Amount`, an exact fraction that can't overflow. Print it, or call `rounded()` for a `big.Integer` or `to_float()` for an optional F64.

In a tree that's over the budget, the exact count leaves its last depth unfinished. Every probe includes the true figures of the nodes that were listed there, unless they're below the limit, and estimates the rest. That depth says that it was probed, and the total is never `:exact`, even if there turn out to be no other nodes.

A total has no standard error if it comes from a single probe, or if it's an estimate of 0, whose line ends "(none seen)". Nor do solutions or cost, if the probes tallied nodes beyond the listed ones and found none there. That line ends "(none seen by probes)".

## Probes know nothing of a subtree that they all miss
One run can be far from the average. If rare branches hold most of your tree, the estimate is usually too low, and it may come with a small standard error and no warning. It can even meet a target. For the same reason, an estimate of 0 solutions doesn't mean that there are none, and `:estimated` doesn't mean that the tree ends above the depth limit, or at all.

So give rare branches a category of their own. If you also set a width, a probe can still drop that category for being light.

## Go on probing, or probe to a target
`open` does the exact count once, and leaves the probing to you. This program probes the same search in lots, and then asks for an accuracy:

```stet
import random
import local/sizeup

// The numbers up to `last` have been taken or skipped, and those that were taken add up to `sum`.
data Choice { last: Int, sum: Int }

fn next_choices(choice: Choice) -> List<Choice> {
  last = choice.last + 1
  if last > 100 or choice.sum + last > 1000 { return [] }
  [Choice { last, sum: choice.sum }, Choice { last, sum: choice.sum + last }]
}

fn is_solution(choice: Choice) -> Bool { choice.sum == 1000 }
fn cost(_choice: Choice) -> sizeup.Cost { 20 }
fn category(choice: Choice) -> Int { choice.sum / 25 }

fn main() {
  var rng = random.new(1)
  var search = sizeup.open(Choice { last: 0, sum: 0 }, next_choices, is_solution, cost, category)

  // Add probes in lots, and read the report whenever you like.
  for lot in [400, 600] {
    search.add_probes(lot, next_choices, edit rng, is_solution, cost, category)
    if search.report() is some(report) { Console.print("{report}") }
  }

  // Or ask for the solutions to 2%, with no more than 30,000 further probes.
  target = sizeup.Target { measure: :solutions, error: 0.02, allowance: 30_000 }
  outcome = search.reach(target, next_choices, edit rng, is_solution, cost, category)
  Console.print(if outcome.is_met { "The target was met." } else { "The target was missed." })
  if search.report() is some(report) { Console.print("{report}") }
}
```
```text
Estimated from 400 probes, which reached depth 100:
  nodes: 5.73e22 (standard error 2.3%)
  solutions: 6.12e20 (standard error 5.7%)
  cost: 1.15e24 (standard error 2.3%)
Estimated from 1,000 probes, which reached depth 100:
  nodes: 5.72e22 (standard error 1.4%)
  solutions: 6.38e20 (standard error 3.6%)
  cost: 1.14e24 (standard error 1.4%)
The target was met.
Estimated from 9,000 probes, which reached depth 100:
  nodes: 5.64e22 (standard error 0.4%)
  solutions: 6.33e20 (standard error 1.1%)
  cost: 1.13e24 (standard error 0.4%)
```

`open` takes what `estimate` does, apart from the generator. Stet can't keep a closure, so `add_probes` and `reach` take your functions again. For one that you left out of `open`, pass `sizeup.no_solutions`, `sizeup.unit_cost` or `sizeup.one_category`. If `children` fails, the failure is passed on, the finished probes stay, and you can go on. `report()` is none until there's a probe, unless the tree fits the budget. Such a tree never gets a probe, and meets any target.

A report is on target if the measure has a standard error of no more than `error`, which is above 0, and no probe dominates that measure. `reach` sends no more probes than the `allowance`, which has to be at least three times the options' `probes`. It works in two stages.
1. A trial starts with the options' `probes`, and doubles them until it's on target, or doubling would take it past a third of the allowance. Its report is `outcome.trial`. Its probes never enter the estimate's figures, but if one is cut off, the estimate is labeled `:cut_off` from then on, even if the request fails.
2. The estimate gains twice as many fresh probes as the trial had if that got on target, and otherwise the rest of the allowance. `outcome.is_met` says that both reports are on target, whatever their labels.

There are two ways to spoil an open estimate, and nothing checks for either.
- **Changing the functions or restarting the generator.** Your functions have to give the same answers in every call. Keep to one generator, since a new one with the same seed would repeat the same probes.
- **Stopping because of what the figures show, or by the clock.** The figures look steadiest before a rare, large subtree is found, and the clock tends to run out during a long probe. So choose your lots in advance, or ask for one target and keep the estimate whether it's met or missed. Asking again until it's met is stopping by the figures too.

## Keep the work down
A probe lists the children of one node per category at each depth, so keep to tens or hundreds of categories. If every node has its own, each probe is the whole search.

If you can't tell how many there will be, set a `width`. It limits every probe, but not the exact count, and it changes nothing unless a probe has more categories than that. Such a probe tallies them all, and then chooses as many as the width to go on, favoring the heavier ones. With a width of 3 and weights of 80, 8, 6, 4 and 2, the first is sure to go on. Two of the others do, with chances of 80%, 60%, 40% and 20%, and each then stands for 10 nodes.

- **A width trades steadiness for time.** With `choice.sum` as the category above, a width of 41 is about ten times as fast as none, but the nodes' standard error goes from 0 to between 10% and 50%, for most seeds. Coarser categories do better for the same work.
- **A width limits the calls of `children`, and not what they return.** A probe still sorts all of those children into categories, and asks `is_solution` and `cost` about one node of each. It also goes through all of the categories where the exact count stopped.
- **The depth limit bounds the estimate, and not the nodes that your functions are given.** The exact count goes as deep as its budget lasts, and a probe lists the children of its nodes at the limit, though never of those below it. If your functions can't handle a deep node, have `children` stop there.
- **A wide, shallow tree can take longer to estimate than to count,** since each probe lists a large family again. A root with two children, with a million leaves each, took 11 seconds, against 0.1 with an `exact_budget` of 3 million.
- **Reading a report takes time in proportion to its probes.** Reading it after each of 10,000 lots of one probe took 18 seconds, so read it less often as it grows.

## What's proved, and what's only tested
The proofs compare a report with the tree itself, for any random numbers and any width. They cover a single call, an open estimate at any point, and a trial. Most of the claims are at the top of `estimate`, `add_probes` and `reach`, in sizeup.stet.

### Exact counts
It's proved that a report is labeled `:exact` just when the tree fits the budget, and that its figures are then true, in all and at each depth. Any other report counts as many whole depths as the budget and the limit allow, and those depths and its `listed` are true.

It's only tested that the listed nodes are tallied once and shown at their own depth.

### Estimates
It's proved that an estimate has all of its probes, that its total is their exact mean, and that `rounded()` gives the nearest whole number. No probe gives less than the exact count listed down to the limit, and if it listed every node down to there, every probe is right. If the nodes at each depth all have as many children as each other, every probe gives the true node count down to the limit, and the true cost or solutions too if the nodes at each depth are alike in that.

No proof says how close any other estimate is. It's only tested that estimates are right on average, by going through every outcome of a probe on trees of ten nodes, and by sampling the odds of its choices. The figures for each probed depth are only tested too, and so is the probes' use of your categories, and of costs and solutions that vary within a depth.

### Weights and the width
It's proved that a depth's total weight is each parent's weight times its number of children, added up, and that the width keeps that total. A probe chooses no more nodes than the width to go on from, and at a depth that's within it, the width changes nothing and uses no random numbers.

It's only tested that `children` is called once for each chosen node and for no others, that a width that's never exceeded leaves the whole report the same, and that each category has the right chance and weight, whatever the order of the children.

### The depth limit
It's proved that a probe is marked as cut off only at the limit, where the tree goes on, and that any other ends at a depth that has a leaf. The total is labeled `:cut_off` exactly when a probe is marked or a trial's was, and only an exact report has levels below the limit. A probe chooses no node below the limit to go on from, and none at all once the exact count has listed such a node.

It's only tested that a probe is marked whenever the limit shortened it.

### Warnings and errors
It's proved that a measure gets a warning, which names the probe, exactly when one probe supplies more than half of it, with no credit for the depths that were counted in full. Solutions or cost aren't on target if some probe has more nodes than `listed` and none has more of that measure.

The rest of being on target is only tested, as are the standard errors and which totals have one, a warning's share, `to_float()` and the text.

### Open estimates
It's proved that `open` sends no probes, that `add_probes` adds as many as you ask for, that no call changes earlier probes or removes a trial's label, and that there's a report exactly when the tree fits the budget or has a probe. `reach` keeps to its allowance. Its trial has from the options' `probes` to a third of the allowance, and stops only when it's on target or can't double. The estimate's gain and `is_met` are as described, and a tree that fits gets no probe and meets any target.

It's only tested that a trial doubles and stops at the first total that's on target, that a target leaves the estimate right on average, that a seed repeats its report in one call or in lots, and that a failure is passed on and leaves nothing of the unfinished probe.

### Where the proofs stop
They're checked for a tree of any shape whose nodes and categories are Ints (proved.stet), and for the trees of the demo and the scripts. They take your functions to give the same answer each time, and not to fail, and they assume the claims of std and `big`. They cover the calls that return, and don't show that a call ends or never panics. Some rules are checked at run time where they aren't proved, and breaking one is a panic: a cost, the options, a number of probes and a target have to be in range, and no weight or amount can be negative.

## Run the checks
Run these in the package's folder.

```sh
stet test               # the tests
stet test --scripts     # the tests, and the large trees and timings in test/
stet prove --thorough   # the proofs, which take a few minutes

# The slow script, which tries wide probes with the children listed both ways round.
stet build slow/wide_search.stet -o tmp/wide_search && tmp/wide_search
```

The proofs are for the whole project, so give `stet prove` no file. By itself, `stet prove demo/main.stet` calls some claims false (two, at the last count). It tries the code that the demo doesn't use with any functions at all, even ones that panic.
