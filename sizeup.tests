import big { Integer }
import sim
import ./model { Few, Model, Sprout, color_widths, tally_of }
import ./tests/trees { Canceled, cancel, is_refused }

type Branching = Int where 1 <= it <= 5

fn whole(figures: Figures) -> Tally {
  Tally {
    nodes: figures.nodes.rounded(),
    solutions: figures.solutions.rounded(),
    cost: figures.cost.rounded(),
  }
}

fn float(value: Amount) -> F64 { value.to_float() else panic("it's small") }

test "a tree that fits is counted exactly, at any depth limit" (sprouts: [Sprout], limit: u8) {
  model = Model(sprouts)
  exact_budget = each(model.size(), Int.max_value())
  found = model.estimate(Options { exact_budget, depth_limit: limit }, 1)
  expect found.total is :exact(total) and whole(total) == model.tally(model.nodes())
  expect found.probes.is_empty() and found.levels.size == model.height() + 1
  for depth, level in found.levels {
    expect level.source == :counted and whole(level.figures) == model.tally(model.nodes_at(depth))
  }
}

test "any other is probed, and its report adds up" (sprouts: [Sprout], budget: Few, limit: Few) {
  model = Model(sprouts)
  if model.size() <= budget { return }
  depth_limit = limit - 1
  width = each(color_widths)
  found = model.estimate(Options { exact_budget: budget, probes: 7, depth_limit, width }, limit)
  expect found.total is not :exact(_) and found.probes.size == 7
  expect (found.total is :cut_off(_)) == (found.cut_off_count() > 0)
  expect found.levels.size <= min(depth_limit, model.height()) + 1
  if model.height() <= depth_limit { expect found.cut_off_count() == 0 }

  for probe in found.probes {
    if probe.is_cut_off { expect probe.depth == depth_limit }
    if not probe.is_cut_off {
      expect probe.tally.nodes.compare(Integer.from_int(budget)) > 0
    }
  }

  for depth, level in found.levels {
    expect (level.source is :counted) == (model.depths.count(other => other <= depth) <= budget)
    match level.source {
      :counted => expect whole(level.figures) == model.tally(model.nodes_at(depth))
      :probed(n) => expect n > 0 and n == found.probes.count(probe => probe.depth >= depth)
    }
  }

  total = found.total_reached()
  expect float(total.nodes).is_near(found.levels.sum(l => float(l.figures.nodes)), 1e-6)
  expect float(total.solutions).is_near(found.levels.sum(l => float(l.figures.solutions)), 1e-6)
  expect float(total.cost).is_near(found.levels.sum(l => float(l.figures.cost)), 1e-6)
}

test "the default budget is 10,000 nodes" {
  size = each(10_000, 10_001)
  var rng = random.new(1)
  found = estimate(0, n => List.filled(if n == 0 { size - 1 } else { 0 }, 1), edit rng)
  expect (found.total is :exact(_)) == (size == 10_000)
  expect found.total_reached().nodes.rounded().to_int() == size
}

test "an option out of range is refused before any children are listed" {
  sim.allow_panics(1)
  (exact_budget, probes, depth_limit, is_in_range) = each(
    (1, 1, 0, true),
    (1, 1, 1 << 56, true),
    (0, 1, 0, false),
    (1, 0, 0, false),
    (1, 1, -1, false),
    (1, 1, (1 << 56) + 1, false),
  )

  expect is_in_range != is_refused(() => {
    var rng = random.new(1)
    _ = estimate(0, cancel, edit rng, options: Options { exact_budget, probes, depth_limit })
  })
}

// Nothing is merged, so nothing is left to chance, and the probes have to match the model.
test "with a category for each node, every figure is true" (sprouts: [Sprout], limit: Few) {
  model = Model(sprouts)
  depth_limit = limit - 1
  covered = model.tally(model.nodes().filter(node => model.depths[node] <= depth_limit))
  for exact_budget in 1..min(model.size(), 12) {
    var rng = random.new(1)
    found = estimate(
      0,
      node => model.children(node),
      edit rng,
      is_solution: node => model.is_solution(node),
      cost: node => model.cost(node),
      category: node => node,
      options: Options { exact_budget, probes: 2, depth_limit },
    )

    expect whole(found.total_reached()) == covered
    expect found.probes.all(probe => probe.tally == covered)
    expect found.cut_off_count() == if model.height() > depth_limit { 2 } else { 0 }
    expect found.levels.size == min(depth_limit, model.height()) + 1
    for depth, level in found.levels {
      expect whole(level.figures) == model.tally(model.nodes_at(depth))
    }
  }
}

// A node is its depth and its position among its siblings.
fn uniform_children(node: (Int, Int), branchings: [Branching]) -> List<(Int, Int)> {
  branching = branchings.get(node.0) else return []
  List.filled_by(branching, position => (node.0 + 1, position))
}

test "with uniform branching, every probe is right" (
  branchings: [Branching],
  budget: Few,
  kinds: Branching,
) {
  var level = Integer.from_int(1), truth = Integer.from_int(1)
  for branching in branchings {
    level = level.mul_int(branching)
    truth = truth.add(level)
  }

  width: Positive? = each(none, 1, 2, 4)
  var rng = random.new(budget)
  found = estimate(
    (0, 0),
    node => uniform_children(node, branchings),
    edit rng,
    category: node => node.1 % kinds,
    options: Options { exact_budget: budget, probes: 3, depth_limit: branchings.size, width },
  )

  expect found.total is not :cut_off(_) and found.total_reached().nodes.rounded() == truth
  for probe in found.probes { expect probe.tally.nodes == truth }
}

test "an endless tree is cut off, with a count far beyond a float's range" {
  var rng = random.new(1)
  options = Options { probes: 2, width: each(none, 2) }
  found = estimate(0, _ => [0, 1, 2], edit rng, category: n => n, options: options)
  expect found.cut_off_count() == 2 and found.levels.size == 1001
  :cut_off(total) = found.total else panic("it should be cut off")

  // 1 + 3 + 9 + ... + 3^1000 is half of 3^1001 - 1.
  expect total.nodes.rounded().mul_int(2).add_int(1) == Integer.from_int(3).pow(1001)
  expect total.cost == total.nodes and total.solutions.rounded().is_zero()
}

test "a limit above where the count stopped still cuts the estimate there" {
  depth_limit = each(0, 3, 5, 6)
  var rng = random.new(1)
  found = estimate(0, _ => [0, 0], edit rng, options: Options { exact_budget: 100, depth_limit })
  expect found.total is :cut_off(total) and total.nodes.rounded().to_int() == (2 << depth_limit) - 1
  expect found.cut_off_count() == 1000 and found.levels.size == depth_limit + 1
  expect "{found}".lines()[0].ends_with("with 1,000 of 1,000 probes cut off:")
}

// The nodes that a breadth-first search has listed by the time that it's over its budget.
fn listed_within(model: Model, budget: Int) -> List<Int> {
  var listed: List<Int> = [0], opened = 0
  while opened < listed.size and listed.size <= budget {
    listed.append(model.children(listed[opened]))
    opened += 1
  }

  listed
}

fn is_at_least(figures: Figures, least: Tally) -> Bool {
  Measure.all.all(measure => {
    float(figures.get(measure)) >= F64(least.get(measure).to_int() else panic("it's small"))
  })
}

test "no figure is below the nodes that the exact count listed" (sprouts: [Sprout], limit: Few) {
  model = Model(sprouts)
  depth_limit = limit - 1
  width = each(color_widths)
  for exact_budget in 1..=min(model.size(), 12) {
    listed = listed_within(model, exact_budget).filter(node => model.depths[node] <= depth_limit)
    covered = model.tally(listed)
    found = model.estimate(Options { exact_budget, probes: 3, depth_limit, width }, exact_budget)
    expect is_at_least(found.total_reached(), covered)
    expect found.listed
      == model.tally(if found.total is :exact(_) { model.nodes() } else { listed })
    for measure in Measure.all {
      expect found.probes.all(probe => probe.tally.get(measure).compare(covered.get(measure)) >= 0)
    }

    for depth, row in listed.group_by(node => model.depths[node]) {
      expect is_at_least(found.levels[depth].figures, model.tally(row))
    }
  }
}

test "if the count listed every node to the limit, each probe is true" (sprouts: [Sprout]) {
  model = Model(sprouts)
  width = each(color_widths)
  for depth_limit in 0..=model.height() + 1 {
    covered = model.nodes().filter(node => model.depths[node] <= depth_limit)

    // The count goes over its budget by a family at most, so only these are likely to be enough.
    for exact_budget in max(1, covered.size - 4)..=covered.size {
      if listed_within(model, exact_budget).size < covered.size { continue }
      found = model.estimate(Options { exact_budget, probes: 3, depth_limit, width }, exact_budget)
      expect found.probes.all(probe => probe.tally == model.tally(covered))
    }
  }
}

test "a listed node is asked about once, unless it adds nothing" (sprouts: [Sprout], limit: Few) {
  model = Model(sprouts)
  depth_limit = limit - 1
  for exact_budget in 1..min(model.size(), 12) {
    var rng = random.new(1), asked = List.filled(model.size(), 0)
    _ = estimate(
      0,
      node => model.children(node),
      edit rng,
      is_solution: node => {
        asked[node] += 1
        false
      },
      options: Options { exact_budget, probes: 3, depth_limit },
    )

    listed = listed_within(model, exact_budget)
    unfinished = model.depths[listed[listed.size - 1]]
    for node in listed {
      is_left_out = model.depths[node] == unfinished and unfinished > depth_limit
      expect asked[node] == if is_left_out { 0 } else { 1 }
    }
  }
}

// The root has two children: a leaf, and the first of a chain of 101 nodes.
fn leaf_and_long_chain(node: Int) -> List<Int> {
  match node {
    0 => [-1, 1]
    1..=100 => [node + 1]
    else => []
  }
}

test "an estimate can be below what its probes saw, and still be right on average" {
  var sum = 0.0, runs_with_one = 0
  for seed in 0..1000 {
    var rng = random.new(seed)
    found =
      estimate(0, leaf_and_long_chain, edit rng, options: Options { exact_budget: 2, probes: 3 })
    nodes = found.total_reached().nodes
    sum += float(nodes)
    if found.probes.count(probe => probe.depth == 101) == 1 {
      expect "{nodes}" == "69.7"
      runs_with_one += 1
    }
  }

  // A probe gives 3 or 203, so that's about four standard deviations.
  expect runs_with_one > 0 and (sum / 1000.0).is_near(103.0, 7.5)
}

test "a large family that the count ran into is in every probe" {
  var rng = random.new(1)
  found = estimate(
    -1,
    node => {
      match node {
        -1 => List.filled_by(5000, i => i)
        77 => List.filled(50_000, -2)
        else => []
      }
    },
    edit rng,
    options: Options { probes: 5 },
  )

  for probe in found.probes { expect probe.tally.nodes.to_int() == 55_001 }
}

// The root is 0, and its leaves are numbered from 1.
fn star_children(node: Int, leaves: Size) -> List<Int> {
  if node == 0 { List.filled_by(leaves, at => at + 1) } else { [] }
}

// One of 10,000 leaves is a solution, and has nearly all of the cost.
fn estimate_star(seed: Int, options: Options) -> Report {
  var rng = random.new(seed)
  estimate(
    0,
    node => star_children(node, 10_000),
    edit rng,
    is_solution: node => node == 7777,
    cost: node => if node == 7777 { 1_000_000_000 } else { 1 },
    options: options,
  )
}

test "a rare leaf that the count listed is in every probe" {
  found = estimate_star(each(0..5), Options {})
  truth = tally_of(10_001, 1, 1_000_010_000)
  expect found.total is :estimated(total) and whole(total) == truth
  expect found.probes.all(probe => probe.tally == truth) and found.warnings.is_empty()
  expect found.levels.size == 2 and found.levels[1].source == :probed(1000)
  expect whole(found.levels[1].figures) == tally_of(10_000, 1, 1_000_009_999)
}

test "listed nodes below the depth limit add nothing" {
  found = estimate_star(each(0..5), Options { depth_limit: 0 })
  expect found.cut_off_count() == 1000 and found.levels.size == 1
  expect found.probes.all(probe => probe.tally == tally_of(1, 0, 1))
}

test "a lone probe gets the credit for the listed nodes, and so dominates" {
  found = estimate_star(1, Options { probes: 1 })
  expect found.warnings.map(warning => warning.measure) == Measure.all
}

test "only the children of the unopened nodes are estimated" {
  // The count lists 1's children and stops. A probe then opens 2 or 3, and counts it double.
  families: List<List<Int>> = [[1, 2, 3], [4, 5], [6], [], [], [], []]
  costs: List<Cost> = [1, 1, 1, 1, 100, 1, 5]
  var rng = random.new(each(0..5))
  found = estimate(
    0,
    node => families[node],
    edit rng,
    is_solution: node => node is 4 | 6,
    cost: node => costs[node],
    options: Options { exact_budget: 5 },
  )

  high = found.probes.count(probe => probe.tally == tally_of(8, 3, 115))
  low = found.probes.count(probe => probe.tally == tally_of(6, 1, 105))

  // That's four standard deviations.
  expect high + low == 1000 and (high - 500).abs() < 64
}

test "probes go on below the listed nodes, as far as the limit allows" {
  is_limited = each(false, true)
  var rng = random.new(each(0..5))
  found = estimate(
    0,
    node => match node {
      0 => [1, 2]
      1 | 2 => [3, 3, 3]
      else => []
    },
    edit rng,
    is_solution: node => node == 2,
    cost: node => match node {
      1 => 50
      3 => 2
      else => 1
    },
    options: Options { exact_budget: 2, depth_limit: if is_limited { 1 } else { 1000 } },
  )

  if is_limited {
    expect found.cut_off_count() == 1000
    expect found.probes.all(probe => probe.tally == tally_of(3, 1, 52))
  } else {
    expect found.total is :estimated(_)
    expect found.probes.all(probe => probe.tally == tally_of(9, 1, 64))
  }
}

test "a million listed leaves are each tallied once, and not by each probe" {
  var rng = random.new(1), asked = 0
  found = estimate(0, node => star_children(node, 1_000_000), edit rng, cost: node => {
    asked += 1
    max(node, 1)
  })

  expect found.probes.size == 1000 and asked == 1_000_001
  expect found.probes.all(probe => probe.tally == tally_of(1_000_001, 0, 500_000_500_001))
}

// The ways to put some things in order. A node is how many of them are left.
fn orderings(left: Int) -> List<Int> { List.filled(left, left - 1) }

// This counts random words in place of time, which would depend on the machine.
test "a probe of a wide, deep tree draws fewer random words than it lists children" {
  var rng = random.new(1), replay = random.new(1)
  found = estimate(200, orderings, edit rng, options: Options { exact_budget: 1, probes: 1 })
  expect "{found.total_reached().nodes}" == "2.14e375"

  first_unused = rng.next()
  var words = 0
  while replay.next() != first_unused { words += 1 }
  expect words < 200 * 201 / 2
}

test "the largest costs add up without overflow" {
  var rng = random.new(1)
  found = estimate(0, n => if n == 0 { [1, 1] } else { [] }, edit rng, cost: _ => Int.max_value())
  expect found.total_reached().cost.rounded() == Integer.from_int(Int.max_value()).mul_int(3)
}

test "a failure in listing children is passed on, from the count or from a probe" {
  stop = each(2, 50)
  var rng = random.new(1)
  expect estimate(
    0,
    n => if n == stop { fail Canceled {} } else { [n + 1, n + 1] },
    edit rng,
  ) fails Canceled {}
}

test "a seed repeats its report" (sprouts: [Sprout], seed: u8) {
  options = Options { exact_budget: 2, probes: 5 }
  model = Model(sprouts)
  expect model.estimate(options, seed) == model.estimate(options, seed)
}

// The root has 100 children. All are leaves but the first, which has 2^41 - 2 descendants.
fn needle_children(node: (Int, Int)) -> List<(Int, Int)> {
  match node {
    (0, _) => List.filled_by(100, position => (1, position))
    (1..=40, 0) => [(node.0 + 1, 0), (node.0 + 1, 0)]
    else => []
  }
}

test "there's a warning when just one probe finds a huge subtree" {
  var runs_warned = 0
  for seed in 0..20 {
    var rng = random.new(seed)
    options = Options { exact_budget: 1, probes: 100 }
    found = estimate((0, 0), needle_children, edit rng, options: options)
    if found.probes.count(probe => probe.depth == 41) == 1 {
      expect found.warnings.map(warning => warning.measure) == [Measure.nodes, Measure.cost]
      expect found.probes[found.warnings[0].probe].depth == 41
      runs_warned += 1
    } else {
      expect found.warnings.is_empty()
    }
  }

  expect runs_warned > 0
}

test "a category for that subtree makes every probe right" {
  var rng = random.new(1)
  options = Options { exact_budget: 1, probes: 100 }
  found =
    estimate((0, 0), needle_children, edit rng, category: node => node.1 == 0, options: options)
  expect found.probes.all(probe => probe.tally.nodes.to_int() == 99 + (1 << 41))
  expect found.warnings.is_empty()
}

// The calls that a naive Fibonacci function makes. There are 2 F(n + 1) - 1 for n.
fn fibonacci_calls(n: Int) -> List<Int> {
  if n < 2 { [] } else { [n - 1, n - 2] }
}

test "a second estimate from the same generator is a fresh one" {
  var rng = random.new(1)
  options = Options { exact_budget: 10, probes: 20 }
  first = estimate(20, fibonacci_calls, edit rng, options: options)
  expect estimate(20, fibonacci_calls, edit rng, options: options).probes != first.probes
}

test "categories steady an estimate, and its error says by how much" {
  var rng = random.new(1)
  options = Options { exact_budget: 10 }
  truth = 2.0 * 10_946.0 - 1.0

  plain = estimate(20, fibonacci_calls, edit rng, options: options)
  error = plain.relative_error(:nodes) else panic("there are many probes")
  expect 0.01 < error < 0.1
  expect float(plain.total_reached().nodes).is_near(truth, 4.0 * error * truth)

  merged = estimate(20, fibonacci_calls, edit rng, category: n => n, options: options)
  expect merged.relative_error(:nodes) == 0.0 and float(merged.total_reached().nodes) == truth
  expect merged.relative_error(:solutions) is none
  expect estimate(5, fibonacci_calls, edit rng).relative_error(:solutions) == 0.0
}
