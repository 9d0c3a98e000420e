// An estimate that stays open, as its caller sees it.
import random
import sizeup { OpenEstimate, Options, ProbeCount, Report, no_solutions, one_category, unit_cost }
import /model { Model, Sprout, tally_of }

type Few = Int where 1 <= it <= 12
type Lot = Int where 0 <= it <= 4
type Lots = List<Lot> where it.size <= 8

data Canceled {}

// A node is its depth.
fn full_tree(depth: Int) -> List<Int> {
  if depth < 20 { [depth + 1, depth + 1] } else { [] }
}

// Counts its listings of the full tree, and fails at just one of them.
type Lister { fails_at: Int, listings: Int = 0 }

fn Lister.list(edit self, depth: Int) -> List<Int> {
  @listings += 1
  if @listings == @fails_at { fail Canceled {} }
  full_tree(depth)
}

fn add<E>(
  edit opened: OpenEstimate<Int, Int>,
  count: ProbeCount,
  children: fn(Int) -> List<Int> fails E,
  edit rng: random.Rng,
) fails E {
  opened.add_probes(count, children, edit rng, no_solutions, unit_cost, one_category)
}

fn report_of(opened: OpenEstimate<Int, Int>) -> Report {
  opened.report() else panic("it should have a report")
}

// The README's search for sets that add up to 1,000.
data Choice { last: Int, sum: Int }

fn next_choices(choice: Choice) -> List<Choice> {
  last = choice.last + 1
  if last > 100 or choice.sum + last > 1000 { return [] }
  [Choice { last, sum: choice.sum }, Choice { last, sum: choice.sum + last }]
}

fn is_found(choice: Choice) -> Bool { choice.sum == 1000 }
fn nanoseconds(_choice: Choice) -> sizeup.Cost { 20 }
fn band(choice: Choice) -> Int { choice.sum / 25 }

test "the README's search gives a single call's report after each lot" {
  set_time_limit(120s)
  root = Choice { last: 0, sum: 0 }
  var rng = random.new(1), opened = sizeup.open(root, next_choices, is_found, nanoseconds, band)
  opened.add_probes(0, next_choices, edit rng, is_found, nanoseconds, band)
  expect opened.report() is none

  for (lot, probes) in [(1, 1), (399, 400), (600, 1000)] {
    opened.add_probes(lot, next_choices, edit rng, is_found, nanoseconds, band)
    var fresh = random.new(1)
    options = Options { probes }
    expect opened.report()
      == sizeup.estimate(root, next_choices, edit fresh, is_found, nanoseconds, band, options)
  }

  expect opened.report() is some(last)
    and "{last}".lines()[1] == "  nodes: 5.72e22 (standard error 1.4%)"
}

test "lots add up to a single call" (sprouts: [Sprout], lots: Lots, budget: Few, limit: Few) {
  model = Model(sprouts)
  options = Options { exact_budget: budget, depth_limit: limit - 1 }
  var rng = random.new(limit), opened = model.open(options), probes = 0
  for lot in [0] + lots {
    model.add_probes(edit opened, lot, edit rng)
    probes += lot
    if probes > 0 {
      expect opened.report() == model.estimate(Options { ..options, probes }, limit)
    } else if model.size() <= budget {
      expect opened.report() == model.estimate(options, limit)
    } else {
      expect opened.report() is none
    }
  }
}

test "a failure keeps the probes that had finished, and nothing of the one that hadn't" {
  var rng = random.new(each(0..3)), lister = Lister { fails_at: 52 }
  var opened = sizeup.open(0, node => lister.list(node), options: Options { exact_budget: 1 })
  expect lister.listings == 1 and opened.report() is none

  expect add(edit opened, 10, node => lister.list(node), edit rng) fails Canceled {}
  expect report_of(opened).probes.size == 2

  add(edit opened, 3, node => lister.list(node), edit rng)
  found = report_of(opened)
  expect lister.listings == 52 + 3 * 20 and found.probes.size == 5
  expect found.probes.all(probe => probe.tally == tally_of(2_097_151, 0, 2_097_151))
  expect "{found.levels[1].figures.nodes}" == "2"
  expect found.levels[1].source == :probed(5) and found.levels[20].source == :probed(5)
}

test "a failure in the exact count is passed on" {
  var lister = Lister { fails_at: 3 }
  expect sizeup.open(0, node => lister.list(node)) fails Canceled {}
}

test "a tree that fits has its report at once, and never gets a probe" {
  var rng = random.new(each(0..3))
  var opened = sizeup.open(0, depth => if depth < 2 { [depth + 1, depth + 1] } else { [] })
  before = report_of(opened)
  expect before.total is :exact(total) and "{total.nodes}" == "7"

  opened.add_probes(
    100,
    _ => panic("it listed children"),
    edit rng,
    is_solution: _ => panic("it asked about a solution"),
    cost: _ => panic("it asked about a cost"),
    category: _ => panic("it asked about a category"),
  )

  expect opened.report() == before
}
