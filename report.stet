// What an estimate tells its caller. Its text is in report_text.stet, and the rules that it's
// proved to keep are in report_rules.stet.
import unicode
import ./amount { Amount, PowersOfTen }
import ./spread
import ./tally { Cost, Measure, Tally }
import ./truth {
  branches_uniformly, covers_listed, fits, has_leaf, is_tally_of, is_tally_of_listed, is_uniform,
  lists_all, nodes_above, row_at,
}

part report_rules, report_text

// `levels[d]` is for depth d, where the root's is 0, and it ends at the deepest depth reached.
// There are no probes if the tree was counted exactly.
pub data Report {
  total: Total,
  levels: List<Level>,
  probes: List<Probe>,
  warnings: List<Warning>,

  // A trial for this estimate had a probe cut off. Its probes aren't in `probes` or in any figure.
  has_cut_off_trial: Bool = false,

  // The true figures of the nodes that the exact count listed, at the depths that the report
  // covers. Every probe's tally includes them.
  listed: Tally = Tally.zero(),
}

// The sum of all the levels. The figures are inside their label so that it can't be overlooked: if
// a probe was cut off, the tree goes on below the depth limit, and may be any amount larger.
pub type Total = exact(Figures) | estimated(Figures) | cut_off(Figures)

pub data Figures { nodes: Amount, solutions: Amount, cost: Amount }

pub data Level { figures: Figures, source: Source }

// `probed` holds how many of the probes reached the depth.
pub type Source = counted | probed(Size)

// `tally` is this probe's own estimate of the total, including the depths that were counted, and
// `depth` is the deepest one that it covers.
pub data Probe { tally: Tally, depth: Size, is_cut_off: Bool }

// The probe at this position supplies more than half of a measure's total, and `share` says how
// much, up to 1. Such a total rests on one lucky branch, and another run may be far from it.
pub data Warning { measure: Measure, probe: Size, share: F64 }

// Returns the total for the depths that were reached, whether or not those are the whole tree.
pub fn Report.total_reached(self) -> Figures {
  match @total {
    :exact(figures) | :estimated(figures) | :cut_off(figures) => figures
  }
}

pub fn Report.cut_off_count(self) -> Size { @probes.count(probe => probe.is_cut_off) }

// Returns the standard error of a measure's total, as a fraction of it, and 0 for an exact count.
// There's none with a single probe, an estimate of 0, or probes that tallied nodes beyond the
// listed ones and found none of the measure there. It only knows what the probes saw, so it's too
// hopeful if they all missed a large subtree.
pub fn Report.relative_error(self, measure: Measure) -> F64? {
  match @accuracy(measure) {
    :exact => 0.0
    :standard_error(error) => error
    :none_seen | :none_seen_by_probes | :single_probe => none
  }
}

// A total's standard error, or the reason that it has none.
type Accuracy = exact | standard_error(F64) | none_seen | none_seen_by_probes | single_probe

fn Report.accuracy(self, measure: Measure) -> Accuracy {
  if @total is :exact(_) { return :exact }
  if @probes.all(probe => probe.tally.get(measure).is_zero()) { return :none_seen }

  // Such probes all agree, but that says nothing about the nodes that they missed.
  if @has_more_than_listed(:nodes) and not @has_more_than_listed(measure) {
    return :none_seen_by_probes
  }

  totals = @probes.map(probe => probe.tally.get(measure))
  if spread.relative_error(totals) is some(error) { :standard_error(error) } else { :single_probe }
}

fn Report.has_more_than_listed(self, measure: Measure) -> Bool {
  @probes.any(probe => probe.tally.get(measure).compare(@listed.get(measure)) > 0)
}

pub fn Figures.get(self, measure: Measure) -> Amount {
  match measure {
    :nodes => @nodes
    :solutions => @solutions
    :cost => @cost
  }
}

internal fn Figures.mean(sum: Tally, count: Int) -> Figures {
  Figures {
    nodes: Amount.mean(sum.nodes, count),
    solutions: Amount.mean(sum.solutions, count),
    cost: Amount.mean(sum.cost, count),
  }
}
