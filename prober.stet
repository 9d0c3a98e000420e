// Sends probes down a tree that's over its budget, and records them in a survey.
import random
import ./descent { Start }
import ./report { Report }
import ./survey { Survey }
import ./tally { Cost, Facts, Tally }
import ./target { Target }
import ./top { Frontier, tally_each }

// What every probe starts from. Sending one doesn't change it.
pub type Prober<Node: Owned + Copy, Category: Key + Owned + Copy> {
  root: ProofOnly<Node>,
  start: Start<Node, Category>,
  depth_limit: Size,
}

// `depth` is the one that the exact count was listing when it stopped.
pub fn Prober.new(
  root: Node,
  take frontier: Frontier<Node>,
  depth: Size,
  depth_limit: Size,
  is_solution: fn(Node) -> Bool,
  cost: fn(Node) -> Cost,
  category: fn(Node) -> Category,
) -> Prober<Node, Category> {
  // Nodes below the limit add nothing, so the caller isn't asked about them.
  listed_tally = if depth <= depth_limit {
    tally_each(frontier.listed, node => Facts { is_solution: is_solution(node), cost: cost(node) })
  } else {
    Tally.zero()
  }

  start = Start(frontier, listed_tally, depth, category)
  Prober { root: proof_only(root), start, depth_limit }
}

// Adds one probe to the survey, or nothing if it fails.
pub fn Prober.send<Node: Owned + Copy, Category: Key + Owned + Copy, E>(
  self,
  edit survey: Survey,
  children: fn(Node) -> List<Node> fails E,
  edit rng: random.Rng,
  is_solution: fn(Node) -> Bool,
  cost: fn(Node) -> Cost,
  category: fn(Node) -> Category,
) fails E {
  descent = @start.descend(
    @root,
    @depth_limit,
    children,
    node => Facts { is_solution: is_solution(node), cost: cost(node) },
    category,
    edit rng,
  )

  survey.add(descent)
}

// Sends `first` probes, and doubles their number until they're on target or it can't afford to.
// They go in a survey of their own. All that the estimate's `survey` learns is whether one was cut
// off, and it learns that at once, in case a later probe fails.
pub fn Prober.run_trial<Node: Owned + Copy, Category: Key + Owned + Copy, E>(
  self,
  edit survey: Survey,
  target: Target,
  first: Int,
  children: fn(Node) -> List<Node> fails E,
  edit rng: random.Rng,
  is_solution: fn(Node) -> Bool,
  cost: fn(Node) -> Cost,
  category: fn(Node) -> Category,
) -> Report fails E {
  require 1 <= first <= target.trial_limit()

  var trial = Survey(survey.counted), wanted = first
  loop {
    while trial.probes.size < wanted {
      @send(edit trial, children, edit rng, is_solution, cost, category)
      if trial.probes[trial.probes.size - 1].is_cut_off { survey.note_cut_off_trial() }
    }

    report = trial.report()
    if target.accepts(report) or 2 * wanted > target.trial_limit() { return report }
    wanted *= 2
  }
}
