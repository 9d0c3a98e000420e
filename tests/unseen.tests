// What a report says of solutions or cost that only the exact count found.
import random
import sizeup { Cost, Measure, Options, Report, Target, one_category, unit_cost }
import /model { Few, Model, Sprout, color_widths, tally_of }
import /odometer { small }
import ./trees { endless_binary_tree }

// The binary tree of height 20, whose root is 1.
fn binary_tree(n: Int) -> List<Int> {
  if n < 1 << 20 { [2 * n, 2 * n + 1] } else { [] }
}

// Asks for a target in a tree with these solutions. Returns whether it was met, and the reports of
// the trial and the estimate.
fn reach_for(
  solutions: [Int],
  children: fn(Int) -> List<Int>,
  options: Options,
  target: Target,
  seed: Int,
) -> (Bool, Report, Report) {
  var rng = random.new(seed)
  var opened = sizeup.open(1, children, is_solution: n => solutions.has(n), options: options)
  outcome = opened.reach(target, children, edit rng, n => solutions.has(n), unit_cost, one_category)
  trial = outcome.trial else panic("the tree is over the budget")
  (outcome.is_met, trial, opened.report() else panic("it has gained probes"))
}

test "a solution that only the exact count found doesn't meet a target" {
  set_time_limit(120s)

  // The count finishes node 2's depth, and lists node 8,192 at the one that it doesn't finish.
  solution = each(2, 8192)
  target = Target { measure: :solutions, error: 0.5, allowance: 12_000 }
  (is_met, trial, found) = reach_for([solution], binary_tree, Options {}, target, each(1, 2))
  expect not is_met and trial.probes.size == 4000 and found.probes.size == 8000
  for report in [trial, found] {
    expect "{report}".lines()[1..3]
      == ["  nodes: 2,097,151 (standard error 0.0%)", "  solutions: 1 (none seen by probes)"]
  }
}

test "a cost that only the exact count found has no standard error" {
  var rng = random.new(each(0..3))
  found = sizeup.estimate(1, binary_tree, edit rng, cost: n => if n == 1 { 7 } else { 0 })
  expect "{found}".lines()[2..] == ["  solutions: 0 (none seen)", "  cost: 7 (none seen by probes)"]
  expect found.relative_error(:solutions) is none and found.relative_error(:cost) is none
}

test "a report that's cut off says that only the exact count found its solution" {
  var rng = random.new(each(0..3))
  options = Options { depth_limit: 20 }
  found = sizeup.estimate(1, endless_binary_tree, edit rng, n => n == 2, options: options)
  expect found.listed == tally_of(10_001, 1, 10_001)
  expect "{found}".lines()[..3] == [
    "Estimated only to depth 20, with 1,000 of 1,000 probes cut off:",
    "  nodes: 2,097,151 (standard error 0.0%)",
    "  solutions: 1 (none seen by probes)",
  ]
}

// The root, 1, has the children 2 and 3, which have the leaves 4 and 5.
fn two_twigs(n: Int) -> List<Int> {
  match n {
    1 => [2, 3]
    2 | 3 => [n + 2]
    else => []
  }
}

test "what a trial found doesn't count for the estimate" {
  options = Options { exact_budget: 1, probes: 1 }
  target = Target { measure: :solutions, error: 0.5, allowance: 3 }
  var only_the_trial = 0
  for seed in 0..2000 {
    (_, trial, found) = reach_for([1, 4], two_twigs, options, target, seed)
    by_trial = trial.probes.map(probe => small(probe.tally.solutions))
    by_estimate = found.probes.map(probe => small(probe.tally.solutions))
    expect by_trial.size == 1 and by_estimate.size == 2
    expect (by_trial + by_estimate).all(solutions => solutions is 1 | 3)
    if by_trial == [3] and by_estimate == [1, 1] {
      expect "{found}".lines()[2] == "  solutions: 1 (none seen by probes)"
      only_the_trial += 1
    }
  }

  // That's four standard deviations from one seed in eight.
  expect (only_the_trial - 250).abs() < 60
}

fn fifty_leaves(n: Int) -> List<Int> {
  if n == 1 { List.filled_by(50, at => at + 2) } else { [] }
}

test "a target is met if the probes find no nodes beyond the listed ones" {
  target = Target { measure: :solutions, error: 0.1, allowance: 3000 }
  options = Options { exact_budget: 1 }
  (is_met, trial, found) = reach_for([7], fifty_leaves, options, target, each(0..3))
  expect is_met and trial.probes.size == 1000 and found.probes.size == 2000
  expect "{found}".lines()[2] == "  solutions: 1 (standard error 0.0%)"
}

// Returns a report, and the nodes that its probes tallied, which are those that they asked about.
fn watch_tallies(model: Model, options: Options, seed: Int) -> (Report, List<Int>) {
  var rng = random.new(seed), opened = model.open(options), tallied = List<Int>()
  opened.add_probes(
    options.probes,
    node => model.children(node),
    edit rng,
    is_solution: node => model.is_solution(node),
    cost: node => {
      tallied.push(node)
      model.cost(node)
    },
    category: node => model.sprouts[node].color,
  )

  (opened.report() else panic("it has probes"), tallied)
}

// "requests agree with single calls" carries this over to a trial's report.
test "a measure has a standard error only if the probes found some, or had nowhere to look" (
  sprouts: [Sprout],
  limit: Few,
  seed: u8,
) {
  model = Model(sprouts)
  (probes, width) = (each(1, 3), each(color_widths))
  for exact_budget in 1..min(model.size(), 12) {
    options = Options { exact_budget, probes, depth_limit: limit - 1, width }
    (found, tallied) = watch_tallies(model, options, seed)
    for at, measure in Measure.all {
      is_missed = not tallied.is_empty() and model.tally(tallied).get(measure).is_zero()
      is_zero = found.total_reached().get(measure).to_float() == 0.0
      has_error = probes > 1 and not is_zero and not is_missed
      expect (found.relative_error(measure) is not none) == has_error

      any_error = Target { measure, error: F64.infinity(), allowance: 3 }
      expect has_error or not any_error.accepts(found)

      line = "{found}".lines()[1 + at]
      expect line.contains("standard error") == has_error
      expect line.ends_with("(none seen)") == is_zero
      expect line.ends_with("(none seen by probes)") == (is_missed and not is_zero)
    }
  }
}
