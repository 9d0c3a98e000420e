// What an estimate tells its caller.
import unicode
import ./amount { Amount, PowersOfTen }
import ./spread
import ./tally { Cost, Measure, Tally }
import ./truth {
  branches_uniformly, covers_seen, fits, has_leaf, is_tally_of, is_tally_of_seen, is_uniform,
  nodes_above, row_at, sees_all,
}

// `levels[d]` is for depth d, where the root's is 0, and it ends at the deepest depth reached.
// There are no probes if the tree was counted exactly.
pub data Report {
  total: Total,
  levels: List<Level>,
  probes: List<Probe>,
  warnings: List<Warning>,

  // A trial for this estimate had a probe cut off. Its probes aren't in `probes` or in any figure.
  has_cut_off_trial: Bool = false,

  // The true figures of the nodes that the exact count listed, at the depths that the report
  // covers. Every probe's tally includes them.
  listed: Tally = Tally.zero(),
}

// The sum of all the levels. The figures are inside their label so that it can't be overlooked: if
// a probe was cut off, the tree goes on below the depth limit, and may be any amount larger.
pub type Total = exact(Figures) | estimated(Figures) | cut_off(Figures)

pub data Figures { nodes: Amount, solutions: Amount, cost: Amount }

pub data Level { figures: Figures, source: Source }

// `probed` holds how many of the probes reached the depth.
pub type Source = counted | probed(Size)

// `tally` is this probe's own estimate of the total, including the depths that were counted, and
// `depth` is the deepest one that it covers.
pub data Probe { tally: Tally, depth: Size, is_cut_off: Bool }

pub spec fn Probe.ends_truly<Node: Exact>(
  self,
  root: Node,
  children: fn(Node) -> List<Node>,
  limit: Int,
) -> Bool {
  if @is_cut_off {
    @depth == limit and row_at(root, children, limit + 1).size > 0
  } else {
    @depth <= limit and has_leaf(row_at(root, children, @depth), children)
  }
}

// It has the true number of nodes down to the limit. It has their true solutions and cost too, if
// those are the same for all of the nodes at each depth.
pub spec fn Probe.is_true<Node: Exact>(
  self,
  root: Node,
  children: fn(Node) -> List<Node>,
  is_solution: fn(Node) -> Bool,
  cost: fn(Node) -> Cost,
  limit: Int,
) -> Bool {
  covered = nodes_above(root, children, limit + 1)
  @tally.nodes.value() == covered.size
    and (not is_uniform(root, children, limit, is_solution)
      or @tally.solutions.value() == covered.count(is_solution))
    and (not is_uniform(root, children, limit, cost) or @tally.cost.value() == covered.sum(cost))
}

// Every rule for one probe of this tree.
pub spec fn Probe.keeps_rules<Node: Exact>(
  self,
  root: Node,
  children: fn(Node) -> List<Node>,
  is_solution: fn(Node) -> Bool,
  cost: fn(Node) -> Cost,
  budget: Int,
  limit: Int,
) -> Bool {
  opaque

  @ends_truly(root, children, limit)
    and covers_seen(@tally, root, children, is_solution, cost, budget, limit)
    and (not branches_uniformly(root, children, limit)
      or @is_true(root, children, is_solution, cost, limit))
    and (not sees_all(root, children, budget, limit)
      or is_tally_of(@tally, nodes_above(root, children, limit + 1), is_solution, cost))
}

// The probe at this position supplies more than half of a measure's total, and `share` says how
// much, up to 1. Such a total rests on one lucky branch, and another run may be far from it.
pub data Warning { measure: Measure, probe: Size, share: F64 }

// Returns the total for the depths that were reached, whether or not those are the whole tree.
pub fn Report.total_reached(self) -> Figures {
  match @total {
    :exact(figures) | :estimated(figures) | :cut_off(figures) => figures
  }
}

// The sum of the probes' own totals.
pub spec fn Report.probed_sum(self, measure: Measure) -> Int {
  @probes.sum(probe => probe.tally.get(measure).value())
}

// Leaving out the levels that were counted, this probe supplies more than half of the total.
pub spec fn Report.is_dominated_by(self, probe: Probe, measure: Measure) -> Bool {
  2 * (probe.tally.get(measure).value() - counted_sum(@levels, measure)) > @probed_sum(measure)
}

pub spec fn counted_sum(levels: [Level], measure: Measure) -> Int {
  levels.sum(level => if level.source is :counted {
    level.figures.get(measure).numerator()
  } else {
    0
  })
}

// Each measure that a probe dominates has a warning, and each warning names such a probe.
pub spec fn Report.warns_truly(self) -> Bool {
  (every measure: Measure {
    every probe in @probes {
      if @is_dominated_by(probe, measure) {
        any warning in @warnings { warning.measure == measure }
      }
    }
  })
    and every warning in @warnings {
      warning.probe < @probes.size and @is_dominated_by(@probes[warning.probe], warning.measure)
    }
}

// Every rule for a report on this tree, however many probes it has. The claims of `estimate` give
// them one at a time, and are proved from this.
pub spec fn Report.keeps_rules<Node: Exact>(
  self,
  root: Node,
  children: fn(Node) -> List<Node>,
  is_solution: fn(Node) -> Bool,
  cost: fn(Node) -> Cost,
  budget: Int,
  limit: Int,
) -> Bool {
  opaque

  (@total is :exact(_)) == fits(root, children, budget)
    and (if @total is :exact(_) {
      @is_whole_count(root, children, is_solution, cost)
    } else {
      @is_mean_of_probes()
        and @levels.size <= limit + 1
        and is_tally_of_seen(@listed, root, children, is_solution, cost, budget, limit)
    })
    and @counts_top(root, children, is_solution, cost, budget, limit)
    and (every probe in @probes {
      probe.keeps_rules(root, children, is_solution, cost, budget, limit)
    })
    and (@total is :cut_off(_)) == (@has_cut_off_trial or @probes.any(probe => probe.is_cut_off))
    and (not @has_cut_off_trial or row_at(root, children, limit + 1).size > 0)
    and @warns_truly()
}

spec fn Report.is_whole_count<Node: Exact>(
  self,
  root: Node,
  children: fn(Node) -> List<Node>,
  is_solution: fn(Node) -> Bool,
  cost: fn(Node) -> Cost,
) -> Bool {
  row_at(root, children, @levels.size - 1).size > 0
    and row_at(root, children, @levels.size).size == 0
    and @total_reached().are_those_of(nodes_above(root, children, @levels.size), is_solution, cost)
    and @levels.all(level => level.source is :counted)
    and @probes.is_empty()
    and @warnings.is_empty()
}

pub spec fn Report.is_mean_of_probes(self) -> Bool {
  every measure: Measure {
    @total_reached().get(measure).is_mean(@probed_sum(measure), @probes.size)
  }
}

// The top is counted as far down as the budget and the limit allow, and each counted level is true.
pub spec fn Report.counts_top<Node: Exact>(
  self,
  root: Node,
  children: fn(Node) -> List<Node>,
  is_solution: fn(Node) -> Bool,
  cost: fn(Node) -> Cost,
  budget: Int,
  limit: Int,
) -> Bool {
  (every depth, level in @levels {
    if level.source is :counted {
      level.figures.are_those_of(row_at(root, children, depth), is_solution, cost)
    }
  })
    and every depth in 0..=limit {
      if row_at(root, children, depth).size > 0
          and nodes_above(root, children, depth + 1).size <= budget {
        depth < @levels.size and @levels[depth].source is :counted
      }
    }
}

pub fn Report.cut_off_count(self) -> Size { @probes.count(probe => probe.is_cut_off) }

// Returns the standard error of a measure's total, as a fraction of it, and 0 for an exact count.
// There's none with a single probe, an estimate of 0, or probes that tallied nodes beyond the
// listed ones and found none of the measure there. It only knows what the probes saw, so it's too
// hopeful if they all missed a large subtree.
pub fn Report.relative_error(self, measure: Measure) -> F64? {
  if @total is :exact(_) { return 0.0 }
  if @is_unseen_by_probes(measure) { return none }
  spread.relative_error(@probes.map(probe => probe.tally.get(measure)))
}

// Such probes all agree, but that says nothing about the nodes that they missed.
fn Report.is_unseen_by_probes(self, measure: Measure) -> Bool {
  @has_more_than_listed(:nodes) and not @has_more_than_listed(measure)
}

fn Report.has_more_than_listed(self, measure: Measure) -> Bool {
  @probes.any(probe => probe.tally.get(measure).compare(@listed.get(measure)) > 0)
}

// A few lines that give the label, the totals and any warnings.
pub Report is Shown {
  fn text(self) -> Text {
    total = @total_reached()
    var lines: List<Text> = [@heading()]
    for measure in Measure.all {
      lines.push("  {measure.name}: {total.get(measure)}{@error_note(measure)}")
    }

    for warning in @warnings { lines.push("Warning: {warning}") }
    lines.join("\n")
  }
}

fn Report.heading(self) -> Text {
  probes = @probes.size.with_noun("probe", "probes")
  depth = @levels.size - 1
  match @total {
    :exact(_) => "Counted exactly, to the bottom at depth {depth}:"
    :estimated(_) => "Estimated from {probes}, which reached depth {depth}:"
    :cut_off(_) => {
      cut_off = @cut_off_count().with_commas()
      trial = if @has_cut_off_trial { " (a trial's probe was cut off)" } else { "" }
      "Estimated only to depth {depth}, with {cut_off} of {probes} cut off{trial}:"
    }
  }
}

fn Report.error_note(self, measure: Measure) -> Text {
  if @total is :exact(_) { return "" }
  if @probes.all(probe => probe.tally.get(measure).is_zero()) { return " (none seen)" }
  if @is_unseen_by_probes(measure) { return " (none seen by probes)" }
  error = @relative_error(measure) else return ""
  " (standard error {percent(error)})"
}

pub Warning is Shown {
  fn text(self) -> Text {
    "one probe supplies {percent(@share)} of the {@measure.name}. Try more probes or categories."
  }
}

fn percent(fraction: F64) -> Text { "{(100.0 * fraction).to_fixed(1)}%" }

// Returns a table with a line for each depth.
pub fn Report.depth_table(self) -> Text {
  var rows: List<List<Text>> = [["depth", "nodes", "solutions", "cost", "from"]]
  var powers = PowersOfTen()
  for depth, Level { figures, source } in @levels {
    origin: Text = match source {
      :counted => "exact count"
      :probed(count) => count.with_noun("probe", "probes")
    }

    rows.push([
      "{depth}",
      figures.nodes.text_with(edit powers),
      figures.solutions.text_with(edit powers),
      figures.cost.text_with(edit powers),
      origin,
    ])
  }

  unicode.format_table(rows, [:right, :right, :right, :right])
}

pub fn Figures.get(self, measure: Measure) -> Amount {
  match measure {
    :nodes => @nodes
    :solutions => @solutions
    :cost => @cost
  }
}

// The figures are exactly those of these nodes.
pub spec fn Figures.are_those_of<Node: Exact>(
  self,
  nodes: [Node],
  is_solution: fn(Node) -> Bool,
  cost: fn(Node) -> Cost,
) -> Bool {
  @nodes.is_exactly(nodes.size)
    and @solutions.is_exactly(nodes.count(is_solution))
    and @cost.is_exactly(nodes.sum(cost))
}

internal fn Figures.mean(sum: Tally, count: Int) -> Figures {
  Figures {
    nodes: Amount.mean(sum.nodes, count),
    solutions: Amount.mean(sum.solutions, count),
    cost: Amount.mean(sum.cost, count),
  }
}
