// What a report says of solutions or cost that only the exact count found.
import random
import sizeup { Cost, Measure, Options, Report, Target, one_category, unit_cost }

// The binary tree of height 20, whose root is 1.
fn binary_tree(n: Int) -> List<Int> {
  if n < 1 << 20 { [2 * n, 2 * n + 1] } else { [] }
}

// Asks for the solutions of a tree that has just one. Returns whether the target was met, and the
// reports of the trial and the estimate.
fn reach_for(
  solution: Int,
  children: fn(Int) -> List<Int>,
  options: Options,
  target: Target,
  seed: Int,
) -> (Bool, Report, Report) {
  var rng = random.new(seed)
  var opened = sizeup.open(1, children, is_solution: n => n == solution, options: options)
  outcome = opened.reach(target, children, edit rng, n => n == solution, unit_cost, one_category)
  trial = outcome.trial else panic("the tree is over the budget")
  (outcome.is_met, trial, opened.report() else panic("it has gained probes"))
}

test "a solution that only the exact count found doesn't meet a target" {
  set_time_limit(120s)

  // The count finishes node 2's depth, and lists node 8,192 at the one that it doesn't finish.
  solution = each(2, 8192)
  target = Target { measure: :solutions, error: 0.5, allowance: 12_000 }
  (is_met, trial, found) = reach_for(solution, binary_tree, Options {}, target, each(1, 2))
  expect not is_met and trial.probes.size == 4000 and found.probes.size == 8000
  for report in [trial, found] {
    expect "{report}".lines()[1..3]
      == ["  nodes: 2,097,151 (standard error 0.0%)", "  solutions: 1 (none seen by probes)"]
  }
}

test "a cost that only the exact count found has no standard error" {
  var rng = random.new(each(0..3))
  found = sizeup.estimate(1, binary_tree, edit rng, cost: n => if n == 1 { 7 } else { 0 })
  expect "{found}".lines()[2..] == ["  solutions: 0 (none seen)", "  cost: 7 (none seen by probes)"]
  expect found.relative_error(:solutions) is none and found.relative_error(:cost) is none
}

fn fifty_leaves(n: Int) -> List<Int> {
  if n == 1 { List.filled_by(50, at => at + 2) } else { [] }
}

test "but a target is met if the probes find no nodes beyond the listed ones" {
  target = Target { measure: :solutions, error: 0.1, allowance: 3000 }
  options = Options { exact_budget: 1 }
  (is_met, trial, found) = reach_for(7, fifty_leaves, options, target, each(0..3))
  expect is_met and trial.probes.size == 1000 and found.probes.size == 2000
  expect "{found}".lines()[2] == "  solutions: 1 (standard error 0.0%)"
}
