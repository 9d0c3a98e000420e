// An estimate that stays open, as its caller sees it.
import random
import sim
import sizeup {
  Measure, OpenEstimate, Options, Outcome, ProbeCount, Report, Target, no_solutions, one_category,
  unit_cost,
}
import /model { Few, Model, Sprout, color_widths, tally_of }
import ./trees {
  Canceled, Choice, Lister, band, cancel, estimate_sets, is_found, is_refused, nanoseconds,
  next_choices,
}

type Lot = Int where 0 <= it <= 4
type Lots = List<Lot> where it.size <= 8

// A node is its depth.
fn full_tree(depth: Int) -> List<Int> {
  if depth < 20 { [depth + 1, depth + 1] } else { [] }
}

fn add<E>(
  edit opened: OpenEstimate<Int, Int>,
  count: ProbeCount,
  children: fn(Int) -> List<Int> fails E,
  edit rng: random.Rng,
) fails E {
  opened.add_probes(count, children, edit rng, no_solutions, unit_cost, one_category)
}

fn reach<E>(
  edit opened: OpenEstimate<Int, Int>,
  target: Target,
  children: fn(Int) -> List<Int> fails E,
  edit rng: random.Rng,
) -> Outcome fails E {
  opened.reach(target, children, edit rng, no_solutions, unit_cost, one_category)
}

fn report_of(opened: OpenEstimate<Int, Int>) -> Report {
  opened.report() else panic("it should have a report")
}

test "the README's search gives a single call's report after each lot" {
  set_time_limit(120s)
  var rng = random.new(1)
  var opened = sizeup.open(Choice {}, next_choices, is_found, nanoseconds, band)
  opened.add_probes(0, next_choices, edit rng, is_found, nanoseconds, band)
  expect opened.report() is none

  for (lot, probes) in [(1, 1), (399, 400), (600, 1000)] {
    opened.add_probes(lot, next_choices, edit rng, is_found, nanoseconds, band)
    expect opened.report() == estimate_sets(band, Options { probes })
  }

  expect opened.report() is some(last)
    and "{last}".lines()[1] == "  nodes: 5.72e22 (standard error 1.4%)"
}

test "lots add up to a single call" (sprouts: [Sprout], lots: Lots, budget: Few, limit: Few) {
  model = Model(sprouts)
  options = Options { exact_budget: budget, depth_limit: limit - 1, width: each(color_widths) }
  var rng = random.new(limit), opened = model.open(options), probes = 0
  for lot in [0] + lots {
    model.add_probes(edit opened, lot, edit rng)
    probes += lot
    if probes > 0 {
      expect opened.report() == model.estimate(Options { ..options, probes }, limit)
    } else if model.size() <= budget {
      expect opened.report() == model.estimate(options, limit)
    } else {
      expect opened.report() is none
    }
  }
}

test "a failure keeps the probes that had finished, and nothing of the one that hadn't" {
  var rng = random.new(each(0..3)), lister = Lister { tree: full_tree, fails_at: 52 }
  var opened = sizeup.open(0, node => lister.children(node), options: Options { exact_budget: 1 })
  expect lister.listings.size == 1 and opened.report() is none

  expect add(edit opened, 10, node => lister.children(node), edit rng) fails Canceled {}
  expect report_of(opened).probes.size == 2

  add(edit opened, 3, node => lister.children(node), edit rng)
  found = report_of(opened)
  expect lister.listings.size == 52 + 3 * 20 and found.probes.size == 5
  expect found.probes.all(probe => probe.tally == tally_of(2_097_151, 0, 2_097_151))
  expect "{found.levels[1].figures.nodes}" == "2"
  expect found.levels[1].source == :probed(5) and found.levels[20].source == :probed(5)
}

test "a failure in the exact count is passed on" {
  var lister = Lister { tree: full_tree, fails_at: 3 }
  expect sizeup.open(0, node => lister.children(node)) fails Canceled {}
}

test "a tree that fits has its report at once, and never gets a probe" {
  var rng = random.new(each(0..3))
  var opened = sizeup.open(0, depth => if depth < 2 { [depth + 1, depth + 1] } else { [] })
  before = report_of(opened)
  expect before.total is :exact(total) and "{total.nodes}" == "7"

  opened.add_probes(
    100,
    _ => panic("it listed children"),
    edit rng,
    is_solution: _ => panic("it asked about a solution"),
    cost: _ => panic("it asked about a cost"),
    category: _ => panic("it asked about a category"),
  )

  outcome = opened.reach(
    Target { measure: :solutions, error: 0.01, allowance: 3000 },
    _ => panic("it listed children"),
    edit rng,
    is_solution: _ => panic("it asked about a solution"),
    cost: _ => panic("it asked about a cost"),
    category: _ => panic("it asked about a category"),
  )

  expect outcome == Outcome { is_met: true, trial: none } and opened.report() == before
}

test "a trial that's on target adds twice its probes to those that the estimate had" {
  allowance = each(3000, 1_000_000, Int.max_value())
  var rng = random.new(1), opened = sizeup.open(0, full_tree)
  add(edit opened, 5, full_tree, edit rng)
  outcome =
    reach(edit opened, Target { measure: :nodes, error: 0.01, allowance }, full_tree, edit rng)
  expect outcome.is_met and outcome.trial?.probes.size == 1000
  expect report_of(opened).probes.size == 2005
}

test "a trial that never gets on target leaves the rest of the allowance to the estimate" {
  set_time_limit(120s)
  (allowance, trial_probes) = each((20_000, 4000), (24_000, 8000))
  var rng = random.new(1), opened = sizeup.open(0, full_tree)
  outcome =
    reach(edit opened, Target { measure: :solutions, error: 0.1, allowance }, full_tree, edit rng)
  expect not outcome.is_met and outcome.trial?.probes.size == trial_probes
  expect report_of(opened).probes.size == 16_000
}

test "a target out of range is refused before any probe, even for a tree that fits" {
  sim.allow_panics(1)
  root = each(0, 19)
  (error, allowance, is_in_range) = each(
    (0.01, 3000, true),
    (2.0, 3000, true),
    (0.01, 2999, false),
    (0.01, 0, false),
    (0.01, Int.min_value(), false),
    (0.0, 3000, false),
    (-0.01, 3000, false),
    (0.0 / 0.0, 3000, false),
  )

  expect is_in_range != is_refused(() => {
    var rng = random.new(1), opened = sizeup.open(root, full_tree)
    _ = reach(edit opened, Target { measure: :nodes, error, allowance }, cancel, edit rng)
  })
}

test "a negative number of probes is refused" {
  sim.allow_panics(1)
  count = each(-1, 0, 1)
  expect (count < 0) == is_refused(() => {
    var rng = random.new(1), opened = sizeup.open(0, full_tree)
    add(edit opened, count, cancel, edit rng)
  })
}

test "a failed request keeps the estimate's finished probes, and none of the trial's" {
  // Opening lists children once, each probe does so 20 times, and the trial has 2 probes.
  (fails_at, kept) = each((2, 0), (41, 0), (42, 0), (62, 1), (121, 3))
  var rng = random.new(1), lister = Lister { tree: full_tree, fails_at }
  options = Options { exact_budget: 1, probes: 2 }
  var opened = sizeup.open(0, node => lister.children(node), options: options)
  target = Target { measure: :nodes, error: 0.01, allowance: 60 }
  expect reach(edit opened, target, node => lister.children(node), edit rng) fails Canceled {}
  expect opened.report()?.probes.size == if kept > 0 { kept } else { none }

  expect reach(edit opened, target, node => lister.children(node), edit rng).is_met
  expect report_of(opened).probes.size == kept + 4
}

test "a target can be met though every probe is cut off" {
  var rng = random.new(each(0..3))
  var opened = sizeup.open(0, _ => [0, 0], options: Options { depth_limit: 10 })
  target = Target { measure: :nodes, error: 0.01, allowance: 3000 }
  expect reach(edit opened, target, _ => [0, 0], edit rng).is_met
  found = report_of(opened)
  expect found.total is :cut_off(total) and "{total.nodes}" == "2,047"
  expect found.probes.size == 2000 and found.cut_off_count() == 2000
}

// The root's children are a leaf and the start of an endless chain.
fn leaf_and_endless_chain(node: Int) -> List<Int> {
  match node {
    0 => [-1, 1]
    -1 => []
    else => [node + 1]
  }
}

test "a trial's cut-off probe labels the total, even if none of the estimate's own is" {
  options = Options { exact_budget: 1, probes: 1, depth_limit: 5 }
  target = Target { measure: :nodes, error: 0.5, allowance: 3 }
  var only_the_trial = 0
  for seed in 0..2000 {
    var rng = random.new(seed), opened = sizeup.open(0, leaf_and_endless_chain, options: options)
    outcome = reach(edit opened, target, leaf_and_endless_chain, edit rng)
    trial = outcome.trial else panic("the tree is over the budget")
    found = report_of(opened)
    expect not outcome.is_met and trial.probes.size == 1 and found.probes.size == 2
    for probe in trial.probes + found.probes {
      expect probe.tally.nodes.to_int() == if probe.is_cut_off { 11 } else { 3 }
    }

    expect (found.total is :cut_off(_)) == (trial.cut_off_count() + found.cut_off_count() > 0)
    expect "{found}".contains("a trial's probe was cut off") == (trial.cut_off_count() > 0)
    if trial.cut_off_count() > 0 and found.cut_off_count() == 0 {
      expect found.total is :cut_off(total) and "{total.nodes}" == "3"
      only_the_trial += 1
    }
  }

  // That's four standard deviations from one seed in eight.
  expect (only_the_trial - 250).abs() < 60
}

test "the label stays though the trial then fails, and whatever later probes find" {
  options = Options { exact_budget: 1, probes: 50, depth_limit: 5 }
  target = Target { measure: :nodes, error: 0.5, allowance: 150 }
  var rng = random.new(each(0..3))
  var opened = sizeup.open(0, leaf_and_endless_chain, options: options)

  // Listing node 5's child is the last thing that a cut-off probe does.
  var has_cut_one_off = false
  expect reach(edit opened, target, node => {
    if has_cut_one_off { fail Canceled {} }
    has_cut_one_off = node == 5
    leaf_and_endless_chain(node)
  }, edit rng) fails Canceled {}

  expect opened.report() is none

  // With no chain to follow, none of these probes can be cut off.
  add(edit opened, 1, _ => [], edit rng)
  outcome = reach(edit opened, target, _ => [], edit rng)
  expect outcome.is_met and outcome.trial?.total is some(:estimated(_))
  found = report_of(opened)
  expect found.total is :cut_off(_) and found.has_cut_off_trial and found.cut_off_count() == 0
}

fn is_on_target(report: Report, target: Target) -> Bool {
  error = report.relative_error(target.measure) else return false
  error <= target.error and report.warnings.all(warning => warning.measure != target.measure)
}

// A trial as the README describes it, made of single calls that each start again from the same
// random numbers.
fn slow_trial(model: Model, options: Options, target: Target, edit rng: random.Rng) -> Report {
  before = rng
  var probes = options.probes
  loop {
    rng = before
    trial = model.estimate_with(Options { ..options, probes }, edit rng)
    if is_on_target(trial, target) or F64(2 * probes) > F64(target.allowance) / 3.0 { return trial }
    probes *= 2
  }
}

// `spare` is how far the allowance is above the least that's accepted.
data Request { measure: Measure, twentieths: Few, spare: Spare }
type Spare = Int where 0 <= it <= 60
type Step = add(Lot) | reach(Request)
type Steps = List<Step> where it.size <= 4

// This carries being right on average over from single calls. The estimate gains the probes of a
// new call, and their number is settled before that call draws any of its random numbers.
test "requests agree with single calls" (
  sprouts: [Sprout; 12],
  steps: Steps,
  first: Lot,
  seed: u8,
) {
  model = Model(sprouts)
  depth_limit = each(2, 1000)
  width = each(color_widths)
  options = Options { exact_budget: 1 + Int(seed) % 4, probes: first + 1, depth_limit, width }
  var rng = random.new(seed), replay = random.new(seed), opened = model.open(options)
  var probes = List<sizeup.Probe>(), has_cut_off_trial = false
  for step in steps {
    match step {
      :add(lot) => {
        model.add_probes(edit opened, lot, edit rng)
        if lot == 0 { continue }
        probes.append(model.estimate_with(Options { ..options, probes: lot }, edit replay).probes)
      }
      :reach(Request { measure, twentieths, spare }) => {
        allowance = 3 * options.probes + spare
        target = Target { measure, error: F64(twentieths) / 20.0, allowance }
        outcome = model.reach(edit opened, target, edit rng)

        trial = slow_trial(model, options, target, edit replay)
        sent = trial.probes.size
        gain = if is_on_target(trial, target) { 2 * sent } else { allowance - sent }
        probes.append(model.estimate_with(Options { ..options, probes: gain }, edit replay).probes)
        if trial.cut_off_count() > 0 { has_cut_off_trial = true }

        found = opened.report() else panic("it has gained probes")
        expect outcome.trial == trial and sent + gain <= allowance
        expect outcome.is_met == (is_on_target(trial, target) and is_on_target(found, target))
      }
    }

    latest = opened.report() else panic("it has gained probes")
    expect latest.probes == probes and latest.has_cut_off_trial == has_cut_off_trial
    expect (latest.total is :cut_off(_)) == (has_cut_off_trial or latest.cut_off_count() > 0)
    for depth, level in latest.levels {
      if level.source is :probed(n) { expect n == probes.count(probe => probe.depth >= depth) }
    }
  }

  // No other probe was sent.
  expect rng.next() == replay.next()
}

// The root has ten children. Nine are leaves and one has 100 leaves, which makes 111 nodes.
fn one_large_family(node: Int) -> List<Int> {
  match node {
    0 => List.filled_by(10, at => at + 1)
    10 => List.filled(100, -1)
    else => []
  }
}

test "met or missed, a target leaves the estimate right on average" {
  set_time_limit(120s)
  options = Options { exact_budget: 1, probes: 2 }
  target = Target { measure: :nodes, error: 0.1, allowance: 60 }
  var sum = 0.0, met = 0, missed_after_trial = 0
  for seed in 0..20_000 {
    var rng = random.new(seed), opened = sizeup.open(0, one_large_family, options: options)
    outcome = reach(edit opened, target, one_large_family, edit rng)
    found = report_of(opened)
    sum += found.total_reached().nodes.to_float() else panic("it's small")
    if outcome.is_met {
      met += 1
    } else if outcome.trial?.relative_error(:nodes) == 0.0 {
      missed_after_trial += 1
    }
  }

  expect met > 0 and missed_after_trial > 0 and 106.0 < sum / 20_000.0 < 116.0
}
