// Sends probes down a tree that's over its budget, and records them in a survey.
import random
import ./descent { Descent, Start }
import ./dice { Dice }
import ./generation { Generation }
import ./handover { Stop }
import ./options { Options }
import ./report { Probe, Report }
import ./survey { Survey }
import ./tally { Cost, Measure, added }
import ./target { Target }
import ./truth {
  are_true, branches_uniformly, deeper_has_more, fits, is_tally_of, lists_all, nodes_above, row_at,
  true_levels_add_up,
}

part proofs/prober

// What every probe starts from. Sending one doesn't change it. `stop` says whether it has anything
// to do, and it only goes down from `start` if so.
pub type Prober<Node: Owned + Copy, Category: Key + Owned + Copy> {
  pub readonly root: ProofOnly<Node>,
  pub readonly start: Start<Node, Category>,
  pub readonly stop: Stop,
  pub readonly options: Options,
}
  claim (@stop is :below_limit) == (@start.depth > @options.depth_limit)

// The prober starts where the budget ran out, and the survey has only the true count and probes
// that keep the rules.
pub spec fn Prober.is_true_with(
  self,
  survey: Survey,
  children: fn(Node) -> List<Node>,
  is_solution: fn(Node) -> Bool,
  cost: fn(Node) -> Cost,
) -> Bool {
  above = nodes_above(@root, children, @start.depth).size
  listed = @start.frontier.listed(@root, children, @start.depth, @options.depth_limit)
  @start.is_in(@root, children)
    and above <= @options.exact_budget < above + @start.frontier.unfinished.size
    and @start.frontier.is_first_over(@root, children, @start.depth, @options.exact_budget)
    and not fits(@root, children, @options.exact_budget)
    and @stop.is_true_of(@start.frontier.unfinished, is_solution, cost)
    and is_tally_of(survey.listed, listed, is_solution, cost)
    and survey.counted.size == min(@start.depth, @options.depth_limit + 1)
    and are_true(survey.counted, @root, children, is_solution, cost)
    and survey.counted.size + survey.probed.size <= @options.depth_limit + 1
    and (not survey.has_cut_off_trial or row_at(@root, children, @options.depth_limit + 1).size > 0)
    and every probe in survey.probes {
      probe.keeps_rules(
        @root, children, is_solution, cost, @options.exact_budget, @options.depth_limit,
      )
    }
}

pub fn Prober.new(
  root: Node,
  take start: Start<Node, Category>,
  take stop: Stop,
  options: Options,
) -> Prober<Node, Category> {
  proved require (stop is :below_limit) == (start.depth > options.depth_limit)

  Prober { root: proof_only(root), start, stop, options }
}

// Returns what one probe finds beyond the depths that were counted.
pub fn Prober.probe<Node: Owned + Copy, Category: Key + Owned + Copy, E>(
  self,
  children: fn(Node) -> List<Node> fails E,
  is_solution: fn(Node) -> Bool,
  cost: fn(Node) -> Cost,
  category: fn(Node) -> Category,
  edit dice: any Dice,
) -> Descent fails E {
  // No step starts from a node below the limit, and there's none if the exact count got that far.
  claim if @start.depth > @options.depth_limit { Generation.next never called }
  claim before Generation<Node, Category>.next(parents) {
    not @start.is_in(@root, children)
      or parents.is_no_deeper_than(@root, children, @options.depth_limit)
  }

  claim if succeeds and @start.is_in(@root, children) {
    @may_find(result, children, is_solution, cost)
  }

  match @stop {
    :within_limit(tally) =>
      @start.descend(@root, tally, @options, children, is_solution, cost, category, edit dice)
    :below_limit => {
      proof if @start.is_in(@root, children) {
        @start.frontier.shows_more(@root, children, @start.depth, @options.depth_limit + 1)
      }

      Descent { levels: [], is_cut_off: true }
    }
  }
}

// The descent keeps to the limit, ends where it should, and has tallies that a probe could give.
pub spec fn Prober.may_find(
  self,
  descent: Descent,
  children: fn(Node) -> List<Node>,
  is_solution: fn(Node) -> Bool,
  cost: fn(Node) -> Cost,
) -> Bool {
  limit = @options.depth_limit
  descent.levels.size <= max(0, limit + 1 - @start.depth)
    and (not descent.is_cut_off or @start.depth + descent.levels.size > limit)
    and @start.ends_truly(descent, @root, children, limit)
    and (@stop is not :within_limit(tally)
      or @start.tallies_truly(descent.levels, tally, @root, children, is_solution, cost, limit))
}

// Adds one probe to the survey, or nothing if it fails.
pub fn Prober.send<Node: Owned + Copy, Category: Key + Owned + Copy, E>(
  self,
  edit survey: Survey,
  children: fn(Node) -> List<Node> fails E,
  edit rng: random.Rng,
  is_solution: fn(Node) -> Bool,
  cost: fn(Node) -> Cost,
  category: fn(Node) -> Category,
) fails E {
  claim before Generation<Node, Category>.next(parents) { parents.is_within(@options.width) }
  claim if fails { identical(survey, old survey) }
  claim if succeeds {
    survey.probes.size == old survey.probes.size + 1
      and identical(survey.probes[..old survey.probes.size], old survey.probes)
      and identical(survey.counted, old survey.counted)
      and survey.has_cut_off_trial == old survey.has_cut_off_trial
  }

  claim if @is_true_with(old survey, children, is_solution, cost) {
    @is_true_with(survey, children, is_solution, cost)
  }

  descent = @probe(children, is_solution, cost, category, edit rng)
  survey.add(descent)
  proof if @is_true_with(old survey, children, is_solution, cost) {
    latest = survey.probes[survey.probes.size - 1]
    @probes_truly(old survey, descent, latest, children, is_solution, cost)
  }
}

// Sends the options' probes, and doubles them until they're on target or it can't afford to.
// They go in a survey of their own. All that the estimate's `survey` learns is whether one was cut
// off, and it learns that at once, in case a later probe fails.
pub fn Prober.run_trial<Node: Owned + Copy, Category: Key + Owned + Copy, E>(
  self,
  edit survey: Survey,
  target: Target,
  children: fn(Node) -> List<Node> fails E,
  edit rng: random.Rng,
  is_solution: fn(Node) -> Bool,
  cost: fn(Node) -> Cost,
  category: fn(Node) -> Category,
) -> Report fails E {
  require @options.probes <= target.trial_limit()

  claim before Generation<Node, Category>.next(parents) { parents.is_within(@options.width) }
  claim Prober.send.calls.size <= target.allowance / 3
  claim if succeeds { Prober.send.calls.size == result.probes.size }
  claim if succeeds { target.is_finished_by(result, @options.probes) }

  // The estimate gains no probe, and no label that isn't true.
  claim identical(survey.probes, old survey.probes)
  claim if old survey.has_cut_off_trial { survey.has_cut_off_trial }
  claim if succeeds {
    survey.has_cut_off_trial
      == (old survey.has_cut_off_trial or result.probes.any(probe => probe.is_cut_off))
  }

  claim if @is_true_with(old survey, children, is_solution, cost) {
    @is_true_with(survey, children, is_solution, cost)
  }

  claim if succeeds and @is_true_with(old survey, children, is_solution, cost) {
    result.keeps_rules(
      @root, children, is_solution, cost, @options.exact_budget, @options.depth_limit,
    )
  }

  var trial = survey.without_probes(), wanted: Int = @options.probes
  loop {
    invariant @options.probes <= wanted <= target.trial_limit() and trial.probes.size < wanted
    invariant Prober.send.calls.size == trial.probes.size
    invariant identical(survey.probes, old survey.probes)
    invariant survey.has_cut_off_trial
      == (old survey.has_cut_off_trial or trial.probes.any(probe => probe.is_cut_off))
    invariant if @is_true_with(old survey, children, is_solution, cost) {
      @is_true_with(survey, children, is_solution, cost)
    }

    invariant if @is_true_with(old survey, children, is_solution, cost) {
      @is_true_with(trial, children, is_solution, cost)
    }

    @send(edit trial, children, edit rng, is_solution, cost, category)
    if trial.probes[trial.probes.size - 1].is_cut_off { survey.note_cut_off_trial() }
    if trial.probes.size < wanted { continue }

    report = trial.report()
    proof if @is_true_with(old survey, children, is_solution, cost) {
      @reports_truly(trial, children, is_solution, cost)
    }

    if target.accepts(report) or 2 * wanted > target.trial_limit() { return report }
    wanted *= 2
  }
}
