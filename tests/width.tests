// The width, as a caller sees it.
import random
import sim
import sizeup { OpenEstimate, Options, ProbeCount, Report, Target, no_solutions, unit_cost }
import /model { Few, Model, Sprout, tally_of }
import ./trees { Lister, band, cancel, estimate_sets, is_refused }

test "a width of 41 changes nothing in the README's search" {
  set_time_limit(120s)
  found = estimate_sets(band, Options { width: 41 })
  expect found == estimate_sets(band, Options {})
  expect "{found}".lines()[1] == "  nodes: 5.72e22 (standard error 1.4%)"
}

test "a seed keeps its figures where the width is exceeded" {
  found = estimate_sets(choice => choice.sum, Options { width: 41, probes: 100 })
  expect "{found}".lines()[1..3]
    == ["  nodes: 3.55e22 (standard error 50.6%)", "  solutions: 3.77e20 (standard error 47.5%)"]
}

// The root is 0, and has the leaves 1 to 50.
fn fan(node: Int) -> List<Int> {
  if node == 0 { List.filled_by(50, at => at + 1) } else { [] }
}

fn fan_with_tail(node: Int) -> List<Int> {
  if node == 1 { [51] } else { fan(node) }
}

fn own_category(node: Int) -> Int { node }

fn open(edit lister: Lister, options: Options) -> OpenEstimate<Int, Int> {
  sizeup.open(0, node => lister.children(node), category: own_category, options: options)
}

// Adds probes, and returns the nodes whose children they listed.
fn add(
  edit opened: OpenEstimate<Int, Int>,
  count: ProbeCount,
  edit lister: Lister,
  edit rng: random.Rng,
) -> List<Int> {
  earlier = lister.listings.size
  opened.add_probes(count, n => lister.children(n), edit rng, no_solutions, unit_cost, own_category)
  lister.listings[earlier..]
}

fn all_give(report: Report?, probes: Int, nodes: Int) -> Bool {
  report is some(found)
    and found.probes.size == probes
    and found.probes.all(probe => probe.tally == tally_of(nodes, 0, nodes))
}

test "the width doesn't limit the exact count" {
  var lister = Lister { tree: fan }
  expect open(edit lister, Options { width: 1 }).report()?.total is some(:exact(total))
    and "{total.nodes}" == "51"
  expect lister.listings.size == 51
}

test "a probe lists the children of as many nodes as the width, or of all that it has" {
  widths: List<(Int?, Int)> = [(1, 10), (4, 40), (49, 490), (50, 500), (51, 500), (none, 500)]
  (width, listings) = widths[each(0..6)]
  var rng = random.new(each(0..5)), lister = Lister { tree: fan }
  var opened = open(edit lister, Options { exact_budget: 1, width })
  expect lister.listings.size == 1

  expect add(edit opened, 10, edit lister, edit rng).size == listings
  expect all_give(opened.report(), 10, 51)
}

test "the width applies to the nodes that the exact count left unopened" {
  var rng = random.new(each(0..5)), lister = Lister { tree: fan_with_tail }
  var opened = open(edit lister, Options { exact_budget: 51, width: 4 })
  expect lister.listings == [0, 1]

  for _ in 0..10 {
    parents = add(edit opened, 1, edit lister, edit rng)
    expect parents.size == 5 and parents.count(node => 2 <= node <= 50) == 4 and parents.has(51)
  }

  expect all_give(opened.report(), 10, 52)
}

test "the width applies to a trial, and to the probes that follow it" {
  var rng = random.new(each(0..5)), lister = Lister { tree: fan }
  var opened = open(edit lister, Options { exact_budget: 1, width: 4, probes: 2 })
  outcome = opened.reach(
    Target { measure: :nodes, error: 0.1, allowance: 6 },
    node => lister.children(node),
    edit rng,
    no_solutions,
    unit_cost,
    own_category,
  )

  expect outcome.is_met and all_give(outcome.trial, 2, 51) and all_give(opened.report(), 4, 51)
  expect lister.listings.size == 1 + 24
}

// The root is -1, and its one child is the root of the fan.
fn fan_on_stem(node: Int) -> List<Int> {
  if node == -1 { [0] } else { fan(node) }
}

test "a probe tallies all of its categories before it narrows them" {
  var rng = random.new(each(0..5)), lister = Lister { tree: fan_on_stem }
  found = sizeup.estimate(
    -1,
    node => lister.children(node),
    edit rng,
    is_solution: node => node == 7,
    cost: node => max(node, 1),
    category: own_category,
    options: Options { exact_budget: 1, width: 4, probes: 10 },
  )

  expect found.probes.size == 10 and lister.listings.size == 51
  expect found.probes.all(probe => probe.tally == tally_of(52, 1, 1277))
}

test "a width below 1 is refused before any children are listed" {
  sim.allow_panics(1)
  width = each(Int.min_value(), -1, 0, 1, Int.max_value())
  is_open = each(false, true)
  expect (width < 1) == is_refused(() => {
    var rng = random.new(1)
    if is_open {
      _ = sizeup.open(0, cancel, options: Options { width })
    } else {
      _ = sizeup.estimate(0, cancel, edit rng, options: Options { width })
    }
  })
}

test "the category that stands for the most nodes goes on, wherever it comes" {
  // The root has 100 children. The 51 from `first` on share a category, and each has 3 leaves.
  first = each(1, 25, 50)
  var rng = random.new(each(0..5))
  found = sizeup.estimate(
    0,
    node => {
      if node == 0 { return List.filled_by(100, at => at + 1) }
      List.filled(if first <= node < first + 51 { 3 } else { 0 }, -1)
    },
    edit rng,
    category: node => if first <= node < first + 51 { first } else { node },
    options: Options { exact_budget: 1, probes: 20, width: 2 },
  )

  expect all_give(found, 20, 1 + 100 + 51 * 3)
}

// Sends one probe with a category for each node. Returns its report, and how many nodes it listed
// the children of at each depth.
fn watch_listings(model: Model, options: Options, edit rng: random.Rng) -> (Report, List<Int>) {
  var listings = List.filled(model.height() + 1, 0), parents = Set<Int>()
  var opened =
    sizeup.open(0, node => model.children(node), category: own_category, options: options)
  opened.add_probes(
    1,
    node => {
      expect not parents.has(node)
      parents.add(node)
      listings[model.depths[node]] += 1
      model.children(node)
    },
    edit rng,
    no_solutions,
    unit_cost,
    own_category,
  )

  (opened.report() else panic("it's counted, or has a probe"), listings)
}

test "no probe is wider than the width, and one that never needs to be is unchanged" (
  sprouts: [Sprout],
  budget: Few,
  limit: Few,
  seed: u8,
) {
  model = Model(sprouts)
  options = Options { exact_budget: budget, depth_limit: limit - 1 }
  var free_rng = random.new(seed)
  (free, free_listings) = watch_listings(model, options, edit free_rng)
  first_unused = free_rng.next()
  widest = free_listings.max() else panic("there's always a root")
  for width in 1..=widest + 1 {
    var rng = random.new(seed)
    (found, listings) = watch_listings(model, Options { ..options, width }, edit rng)
    expect listings.max() == min(width, widest)
    if width >= widest { expect found == free and rng.next() == first_unused }
  }
}
