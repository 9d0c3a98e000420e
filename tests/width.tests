// The width, as a caller sees it.
import random
import sim
import sizeup { OpenEstimate, Options, Report, Target, no_solutions, unit_cost }
import tasks
import /model { Model, Sprout, tally_of }

type Few = Int where 1 <= it <= 12

// The README's search for sets that add up to 1,000.
data Choice { last: Int, sum: Int }

fn next_choices(choice: Choice) -> List<Choice> {
  last = choice.last + 1
  if last > 100 or choice.sum + last > 1000 { return [] }
  [Choice { last, sum: choice.sum }, Choice { last, sum: choice.sum + last }]
}

fn estimate_sets(options: Options) -> Report {
  var rng = random.new(1)
  sizeup.estimate(
    Choice { last: 0, sum: 0 },
    next_choices,
    edit rng,
    is_solution: choice => choice.sum == 1000,
    cost: _ => 20,
    category: choice => choice.sum / 25,
    options,
  )
}

test "a width of 41 changes nothing in the README's search" {
  set_time_limit(120s)
  found = estimate_sets(Options { width: 41 })
  expect found == estimate_sets(Options {})
  expect "{found}".lines()[1] == "  nodes: 5.72e22 (standard error 1.4%)"
}

// The root is 0, and has the leaves 1 to 50. With a tail, the first of those has a child, 51.
type Fan { has_tail: Bool = false, listed: List<Int> = [] }

fn Fan.children(edit self, node: Int) -> List<Int> {
  @listed.push(node)
  match node {
    0 => List.filled_by(50, at => at + 1)
    1 if @has_tail => [51]
    else => []
  }
}

fn own_category(node: Int) -> Int { node }

fn Fan.open(edit self, options: Options) -> OpenEstimate<Int, Int> {
  sizeup.open(0, node => @children(node), category: own_category, options: options)
}

// Adds one probe, and returns the nodes whose children it listed.
fn Fan.probe(edit self, edit opened: OpenEstimate<Int, Int>, edit rng: random.Rng) -> List<Int> {
  @listed.clear()
  opened.add_probes(1, node => @children(node), edit rng, no_solutions, unit_cost, own_category)
  @listed
}

fn all_give(report: Report?, probes: Int, nodes: Int) -> Bool {
  report is some(found)
    and found.probes.size == probes
    and found.probes.all(probe => probe.tally == tally_of(nodes, 0, nodes))
}

test "the width doesn't limit the exact count" {
  var fan = Fan {}
  expect fan.open(Options { width: 1 }).report()?.total is some(:exact(total))
    and "{total.nodes}" == "51"
  expect fan.listed.size == 51
}

test "a probe lists the children of as many nodes as the width, or of all that it has" {
  widths: List<(Int?, Int)> = [(1, 10), (4, 40), (49, 490), (50, 500), (51, 500), (none, 500)]
  (width, listings) = widths[each(0..6)]
  var rng = random.new(each(0..5)), fan = Fan {}
  var opened = fan.open(Options { exact_budget: 1, width })
  expect fan.listed.size == 1

  opened.add_probes(10, node => fan.children(node), edit rng, no_solutions, unit_cost, own_category)
  expect fan.listed.size == 1 + listings and all_give(opened.report(), 10, 51)
}

test "the width applies to the nodes that the exact count left unopened" {
  var rng = random.new(each(0..5)), fan = Fan { has_tail: true }
  var opened = fan.open(Options { exact_budget: 51, width: 4 })
  expect fan.listed == [0, 1]

  for _ in 0..10 {
    listed = fan.probe(edit opened, edit rng)
    expect listed.size == 5 and listed.count(node => 2 <= node <= 50) == 4 and listed.has(51)
  }

  expect all_give(opened.report(), 10, 52)
}

test "the width applies to a trial, and to the probes that follow it" {
  var rng = random.new(each(0..5)), fan = Fan {}
  var opened = fan.open(Options { exact_budget: 1, width: 4, probes: 2 })
  outcome = opened.reach(
    Target { measure: :nodes, error: 0.1, allowance: 6 },
    node => fan.children(node),
    edit rng,
    no_solutions,
    unit_cost,
    own_category,
  )

  expect outcome.is_met and all_give(outcome.trial, 2, 51) and all_give(opened.report(), 4, 51)
  expect fan.listed.size == 1 + 24
}

data Listed {}

// Says whether the call panics. It fails instead if it gets as far as listing children.
fn is_refused(call: concurrent fn() fails Listed) -> Bool {
  tasks.isolated(() => call()) catch e { return e is tasks.StopReport(_) }
  false
}

fn stop(_node: Int) -> List<Int> fails Listed { fail Listed {} }

test "a width below 1 is refused before any children are listed" {
  sim.allow_panics(1)
  width = each(Int.min_value(), -1, 0, 1, Int.max_value())
  is_open = each(false, true)
  expect (width < 1) == is_refused(() => {
    var rng = random.new(1)
    if is_open {
      _ = sizeup.open(0, stop, options: Options { width })
    } else {
      _ = sizeup.estimate(0, stop, edit rng, options: Options { width })
    }
  })
}

test "the category that stands for the most nodes goes on, wherever it comes" {
  // The root has 100 children. The 51 from `first` on share a category, and each has 3 leaves.
  first = each(1, 25, 50)
  var rng = random.new(each(0..5))
  found = sizeup.estimate(
    0,
    node => {
      if node == 0 { return List.filled_by(100, at => at + 1) }
      List.filled(if first <= node < first + 51 { 3 } else { 0 }, -1)
    },
    edit rng,
    category: node => if first <= node < first + 51 { first } else { node },
    options: Options { exact_budget: 1, probes: 20, width: 2 },
  )

  expect all_give(found, 20, 1 + 100 + 51 * 3)
}

// Sends one probe with a category for each node. Returns its report, and how many nodes it listed
// the children of at each depth.
fn watch(model: Model, options: Options, edit rng: random.Rng) -> (Report, List<Int>) {
  var listings = List.filled(model.height() + 1, 0), listed = Set<Int>()
  var opened =
    sizeup.open(0, node => model.children(node), category: own_category, options: options)
  opened.add_probes(
    1,
    node => {
      expect not listed.has(node)
      listed.add(node)
      listings[model.depths[node]] += 1
      model.children(node)
    },
    edit rng,
    no_solutions,
    unit_cost,
    own_category,
  )

  (opened.report() else panic("it's counted, or has a probe"), listings)
}

test "no probe is wider than the width, and one that never needs to be is unchanged" (
  sprouts: [Sprout],
  budget: Few,
  limit: Few,
  seed: u8,
) {
  model = Model(sprouts)
  options = Options { exact_budget: budget, depth_limit: limit - 1 }
  var free_rng = random.new(seed)
  (free, free_listings) = watch(model, options, edit free_rng)
  first_unused = free_rng.next()
  widest = free_listings.max() else panic("there's always a root")
  for width in 1..=widest + 1 {
    var rng = random.new(seed)
    (found, listings) = watch(model, Options { ..options, width }, edit rng)
    expect listings.max() == min(width, widest)
    if width >= widest { expect found == free and rng.next() == first_unused }
  }
}
