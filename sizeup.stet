// Estimates the size and cost of a search tree that's too large to explore. It counts the top of
// the tree exactly, and sends random probes down the rest.
//
//     var rng = random.new(1)
//     report = sizeup.estimate(empty_board, next_boards, edit rng, is_solution: is_full)
//
// `open` gives an estimate that can take more probes, or probe until it's as accurate as you ask.

pub module

import random
import ./amount
import ./descent { Start }
import ./generation { Generation }
import ./handover { hand_over }
import ./options
import ./positive
import ./prober { Prober }
import ./report
import ./survey { Survey, exact_report }
import ./tally
import ./target
import ./top { count_top }
import ./truth {
  are_true, branches_uniformly, covers_listed, ends_at, fits, is_tally_of, is_tally_of_listed,
  lists_all, nodes_above, row_at, true_levels_add_up,
}

part proofs/sizeup

pub type Amount = amount.Amount
pub type Cost = tally.Cost
pub type Figures = report.Figures
pub type Fraction = target.Fraction
pub type Level = report.Level
pub type Measure = tally.Measure
pub type Options = options.Options
pub type Outcome = target.Outcome
pub type Positive = positive.Positive
pub type Probe = report.Probe
pub type Report = report.Report
pub type Source = report.Source
pub type Tally = tally.Tally
pub type Target = target.Target
pub type Total = report.Total
pub type Warning = report.Warning

pub type ProbeCount = Int where it >= 0

// Estimates the nodes, solutions and cost of the tree under `root`, in all and at each depth.
//
// At each depth, a probe keeps one node for each `category`. Any categories give estimates that are
// right on average, and they're steadiest when nodes of a category have subtrees of similar size.
// A probe's work grows with the number of categories at a depth, so keep to tens or hundreds, or
// set the options' `width`.
//
// If `children` fails, this stops and passes the failure on, which is also a way to cancel it.
pub fn estimate<Node: Owned + Copy, Category: Key + Owned + Copy, E>(
  root: Node,
  children: fn(Node) -> List<Node> fails E,
  edit rng: random.Rng,
  is_solution: fn(Node) -> Bool = no_solutions,
  cost: fn(Node) -> Cost = unit_cost,
  category: fn(Node) -> Category = one_category,
  options: Options = Options {},
) -> Report fails E {
  // A tree that fits the budget is labeled exact, and no other is.
  claim if succeeds {
    (result.total is :exact(_)) == fits(root, children, options.exact_budget)
  }

  // An exact report goes to the bottom of the tree, and its totals are true.
  claim if succeeds and result.total is :exact(total) {
    depths = result.levels.size
    row_at(root, children, depths - 1).size > 0
      and row_at(root, children, depths).size == 0
      and total.are_those_of(nodes_above(root, children, depths), is_solution, cost)
      and result.levels.all(level => level.source is :counted)
      and result.probes.is_empty()
      and result.warnings.is_empty()
  }

  // In any report, a level that says that it was counted is true.
  claim if succeeds {
    every depth, level in result.levels {
      if level.source is :counted {
        level.figures.are_those_of(row_at(root, children, depth), is_solution, cost)
      }
    }
  }

  // The top is counted as far down as the budget and the depth limit allow.
  claim if succeeds {
    every depth in 0..=options.depth_limit {
      if row_at(root, children, depth).size > 0
          and nodes_above(root, children, depth + 1).size <= options.exact_budget {
        depth < result.levels.size and result.levels[depth].source is :counted
      }
    }
  }

  // With uniform branching, every probe is right.
  claim if succeeds and branches_uniformly(root, children, options.depth_limit) {
    every probe in result.probes {
      probe.is_true(root, children, is_solution, cost, options.depth_limit)
    }
  }

  // One probe that was cut off is enough to change the label.
  claim if succeeds {
    (result.total is :cut_off(_)) == result.probes.any(probe => probe.is_cut_off)
  }

  // A probe is cut off only at the limit, where the tree goes on. Any other has come to a leaf.
  claim if succeeds {
    every probe in result.probes { probe.ends_truly(root, children, options.depth_limit) }
  }

  // An estimate has all of its probes, and nothing from below the depth limit.
  claim if succeeds and result.total is not :exact(_) {
    result.probes.size == options.probes and result.levels.size <= options.depth_limit + 1
  }

  // Its total is the plain mean of its probes' totals, and it warns of any probe that dominates.
  claim if succeeds and result.total is not :exact(_) {
    every measure: Measure {
      result.total_reached().get(measure).is_mean(result.probed_sum(measure), options.probes)
    }
  }

  claim if succeeds { result.warns_truly() }

  // No probe gives fewer nodes, fewer solutions or less cost than the exact count listed.
  claim if succeeds {
    every probe in result.probes {
      covers_listed(
        probe.tally, root, children, is_solution, cost, options.exact_budget, options.depth_limit,
      )
    }
  }

  // If it listed every node down to the limit, every probe is right.
  claim if succeeds and lists_all(root, children, options.exact_budget, options.depth_limit) {
    covered = nodes_above(root, children, options.depth_limit + 1)
    every probe in result.probes { is_tally_of(probe.tally, covered, is_solution, cost) }
  }

  // `listed` has just those nodes, so whatever a probe has beyond that is the probe's own find.
  claim if succeeds and result.total is not :exact(_) {
    is_tally_of_listed(
      result.listed, root, children, is_solution, cost, options.exact_budget, options.depth_limit,
    )
  }

  // No probe steps down from more nodes than the width.
  claim before Generation<Node, Category>.next(parents) { parents.is_within(options.width) }

  var opened = open(root, children, is_solution, cost, category, options)
  opened.add_probes(options.probes, children, edit rng, is_solution, cost, category)
  proof opened.reports_truly(root, children, is_solution, cost)
  opened.report() else panic("the tree is counted, or has a probe")
}

// An estimate that can be given more probes, and read at any time.
//
// Stet can't keep a closure, so each call that probes takes the functions again. They have to give
// the answers that they gave `open`. They have no defaults there, so that none can be forgotten.
pub type OpenEstimate<Node: Owned + Copy, Category: Key + Owned + Copy> {
  pub readonly options: Options,
  state: State<Node, Category>,
}
  claim if @state is :probed(prober, _) { prober.options == @options }

type State<Node: Owned + Copy, Category: Key + Owned + Copy> =
  | exact(List<Tally>)
  | probed(Prober<Node, Category>, Survey)

pub spec fn OpenEstimate.is_exact(self) -> Bool { @state is :exact(_) }

pub spec fn OpenEstimate.probes(self) -> [Probe] {
  if @state is :probed(_, survey) { survey.probes } else { [] }
}

pub spec fn OpenEstimate.has_cut_off_trial(self) -> Bool {
  @state is :probed(_, survey) and survey.has_cut_off_trial
}

// It has the options, the probes and the label that it had before, and may have more probes.
pub spec fn OpenEstimate.goes_on_from(self, before: OpenEstimate<Node, Category>) -> Bool {
  @options == before.options
    and @is_exact() == before.is_exact()
    and @probes().size >= before.probes().size
    and identical(@probes()[..before.probes().size], before.probes())
    and (@has_cut_off_trial() or not before.has_cut_off_trial())
}

// All that it holds came from this tree. `open` makes that so, and each later call keeps it so.
pub spec fn OpenEstimate.is_of(
  self,
  root: Node,
  children: fn(Node) -> List<Node>,
  is_solution: fn(Node) -> Bool,
  cost: fn(Node) -> Cost,
) -> Bool {
  match @state {
    :exact(counted) => fits(root, children, @options.exact_budget)
      and are_true(counted, root, children, is_solution, cost)
      and row_at(root, children, counted.size - 1).size > 0
      and row_at(root, children, counted.size).size == 0
    :probed(prober, survey) =>
      identical(prober.root, root) and prober.is_true_with(survey, children, is_solution, cost)
  }
}

// Does the exact count that `estimate` would, and sends no probes.
pub fn open<Node: Owned + Copy, Category: Key + Owned + Copy, E>(
  root: Node,
  children: fn(Node) -> List<Node> fails E,
  is_solution: fn(Node) -> Bool = no_solutions,
  cost: fn(Node) -> Cost = unit_cost,
  category: fn(Node) -> Category = one_category,
  options: Options = Options {},
) -> OpenEstimate<Node, Category> fails E {
  claim if succeeds { result.is_of(root, children, is_solution, cost) }
  claim if succeeds {
    result.options == options and result.probes().is_empty() and not result.has_cut_off_trial()
  }

  var top = count_top(root, options.exact_budget, children, is_solution, cost)

  frontier = top.frontier.take() else return OpenEstimate { options, state: :exact(top.levels) }
  (stop, survey) =
    hand_over(top.levels, frontier.unfinished, options.depth_limit, is_solution, cost)
  prober = Prober(root, Start(frontier, top.levels.size, category), stop, options)
  OpenEstimate { options, state: :probed(prober, survey) }
}

// Sends `count` more probes, unless the tree was counted exactly. If `children` fails, the probes
// that had finished stay, and more can be added later.
pub fn OpenEstimate.add_probes<Node: Owned + Copy, Category: Key + Owned + Copy, E>(
  edit self,
  count: ProbeCount,
  children: fn(Node) -> List<Node> fails E,
  edit rng: random.Rng,
  is_solution: fn(Node) -> Bool,
  cost: fn(Node) -> Cost,
  category: fn(Node) -> Category,
) fails E {
  claim @goes_on_from(old self) and @has_cut_off_trial() == (old self).has_cut_off_trial()
  claim Prober.send.calls.size <= count
  claim before Generation<Node, Category>.next(parents) {
    parents.is_within((old self).options.width)
  }

  claim if @is_exact() { identical(self, old self) and Prober.send never called }
  claim if succeeds and not @is_exact() { @probes().size == (old self).probes().size + count }
  claim every root: Node {
    if (old self).is_of(root, children, is_solution, cost) {
      @is_of(root, children, is_solution, cost)
    }
  }

  if edit @state is :probed(prober, survey) {
    spec before = survey
    for sent in 0..count {
      invariant Prober.send.calls.size == sent and survey.probes.size == before.probes.size + sent

      prober.send(edit survey, children, edit rng, is_solution, cost, category)
    }
  }
}

// Runs a trial to find how many probes the target needs, and then adds fresh ones to the estimate.
// The trial's own are left out, since stopping when the figures look steady skews them.
//
// The allowance has to be at least three times the options' number of probes. If `children` fails,
// the estimate keeps those of its fresh probes that had finished.
pub fn OpenEstimate.reach<Node: Owned + Copy, Category: Key + Owned + Copy, E>(
  edit self,
  target: Target,
  children: fn(Node) -> List<Node> fails E,
  edit rng: random.Rng,
  is_solution: fn(Node) -> Bool,
  cost: fn(Node) -> Cost,
  category: fn(Node) -> Category,
) -> Outcome fails E {
  require target.allowance / 3 >= @options.probes

  // Whether or not it fails, it sends no more probes than its allowance, and loses none.
  claim Prober.send.calls.size <= target.allowance
  claim @goes_on_from(old self)

  // No probe steps down from more nodes than the width.
  claim before Generation<Node, Category>.next(parents) {
    parents.is_within((old self).options.width)
  }

  // An exact count meets any target, with no trial.
  claim if @is_exact() {
    succeeds
      and result.is_met
      and result.trial is none
      and identical(self, old self)
      and Prober.send never called
  }

  // Otherwise the trial alone decides how many probes the estimate gains.
  claim if succeeds and not @is_exact() {
    gain = @probes().size - (old self).probes().size
    result.trial is some(trial)
      and target.is_finished_by(trial, @options.probes)
      and gain
        == if target.accepts(trial) {
          2 * trial.probes.size
        } else {
          target.allowance - trial.probes.size
        }
  }

  claim if succeeds and result.trial is some(trial) {
    @has_cut_off_trial()
      == ((old self).has_cut_off_trial() or trial.probes.any(probe => probe.is_cut_off))
  }

  claim if succeeds and result.trial is some(trial) {
    @report() is some(found) and result.is_met == (target.accepts(trial) and target.accepts(found))
  }

  // The estimate's reports still keep the rules, and so does the trial's.
  claim every root: Node {
    if (old self).is_of(root, children, is_solution, cost) {
      @is_of(root, children, is_solution, cost)
    }
  }

  claim if succeeds and result.trial is some(trial) {
    every root: Node {
      if (old self).is_of(root, children, is_solution, cost) {
        trial.keeps_rules(
          root, children, is_solution, cost, @options.exact_budget, @options.depth_limit,
        )
      }
    }
  }

  :probed(prober, survey) = edit @state else return Outcome { is_met: true, trial: none }
  trial = prober.run_trial(edit survey, target, children, edit rng, is_solution, cost, category)
  @add_probes(target.gain_after(trial), children, edit rng, is_solution, cost, category)
  found = @report() else panic("the allowance left some probes for the estimate")
  Outcome { is_met: target.accepts(trial) and target.accepts(found), trial }
}

// Returns the report of the probes so far. A tree over the budget has none until it has a probe.
pub fn OpenEstimate.report(self) -> Report? {
  claim (result is none) == (not @is_exact() and @probes().is_empty())
  claim if result is some(found) {
    identical(found.probes, @probes()) and found.has_cut_off_trial == @has_cut_off_trial()
  }

  match @state {
    :exact(counted) => exact_report(counted)
    :probed(_, survey) => if survey.probes.is_empty() { none } else { survey.report() }
  }
}

// The defaults for `estimate` and `open`.
pub fn no_solutions<Node>(_node: Node) -> Bool { false }
pub fn unit_cost<Node>(_node: Node) -> Cost { 1 }
pub fn one_category<Node>(_node: Node) -> Int { 0 }
