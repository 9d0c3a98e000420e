// What the claims ask of a report, and of its probes, given the tree. None of it ever runs.
part of report

// Every rule for a report on this tree, however many probes it has. The claims of `estimate` give
// them one at a time, and are proved from this.
pub spec fn Report.keeps_rules<Node: Exact>(
  self,
  root: Node,
  children: fn(Node) -> List<Node>,
  is_solution: fn(Node) -> Bool,
  cost: fn(Node) -> Cost,
  budget: Int,
  limit: Int,
) -> Bool {
  opaque

  (@total is :exact(_)) == fits(root, children, budget)
    and (if @total is :exact(_) {
      @is_whole_count(root, children, is_solution, cost)
    } else {
      @is_mean_of_probes()
        and @levels.size <= limit + 1
        and is_tally_of_listed(@listed, root, children, is_solution, cost, budget, limit)
    })
    and @counts_top(root, children, is_solution, cost, budget, limit)
    and (every probe in @probes {
      probe.keeps_rules(root, children, is_solution, cost, budget, limit)
    })
    and (@total is :cut_off(_)) == (@has_cut_off_trial or @probes.any(probe => probe.is_cut_off))
    and (not @has_cut_off_trial or row_at(root, children, limit + 1).size > 0)
    and @warns_truly()
}

spec fn Report.is_whole_count<Node: Exact>(
  self,
  root: Node,
  children: fn(Node) -> List<Node>,
  is_solution: fn(Node) -> Bool,
  cost: fn(Node) -> Cost,
) -> Bool {
  row_at(root, children, @levels.size - 1).size > 0
    and row_at(root, children, @levels.size).size == 0
    and @total_reached().are_those_of(nodes_above(root, children, @levels.size), is_solution, cost)
    and @levels.all(level => level.source is :counted)
    and @probes.is_empty()
    and @warnings.is_empty()
}

pub spec fn Report.is_mean_of_probes(self) -> Bool {
  every measure: Measure {
    @total_reached().get(measure).is_mean(@probed_sum(measure), @probes.size)
  }
}

// The top is counted as far down as the budget and the limit allow, and each counted level is true.
pub spec fn Report.counts_top<Node: Exact>(
  self,
  root: Node,
  children: fn(Node) -> List<Node>,
  is_solution: fn(Node) -> Bool,
  cost: fn(Node) -> Cost,
  budget: Int,
  limit: Int,
) -> Bool {
  (every depth, level in @levels {
    if level.source is :counted {
      level.figures.are_those_of(row_at(root, children, depth), is_solution, cost)
    }
  })
    and every depth in 0..=limit {
      if row_at(root, children, depth).size > 0
          and nodes_above(root, children, depth + 1).size <= budget {
        depth < @levels.size and @levels[depth].source is :counted
      }
    }
}

// The sum of the probes' own totals.
pub spec fn Report.probed_sum(self, measure: Measure) -> Int {
  @probes.sum(probe => probe.tally.get(measure).value())
}

// Leaving out the levels that were counted, this probe supplies more than half of the total.
pub spec fn Report.is_dominated_by(self, probe: Probe, measure: Measure) -> Bool {
  2 * (probe.tally.get(measure).value() - counted_sum(@levels, measure)) > @probed_sum(measure)
}

pub spec fn counted_sum(levels: [Level], measure: Measure) -> Int {
  levels.sum(level => if level.source is :counted {
    level.figures.get(measure).numerator()
  } else {
    0
  })
}

// Each measure that a probe dominates has a warning, and each warning names such a probe.
pub spec fn Report.warns_truly(self) -> Bool {
  (every measure: Measure {
    every probe in @probes {
      if @is_dominated_by(probe, measure) {
        any warning in @warnings { warning.measure == measure }
      }
    }
  })
    and every warning in @warnings {
      warning.probe < @probes.size and @is_dominated_by(@probes[warning.probe], warning.measure)
    }
}

pub spec fn Probe.ends_truly<Node: Exact>(
  self,
  root: Node,
  children: fn(Node) -> List<Node>,
  limit: Int,
) -> Bool {
  if @is_cut_off {
    @depth == limit and row_at(root, children, limit + 1).size > 0
  } else {
    @depth <= limit and has_leaf(row_at(root, children, @depth), children)
  }
}

// It has the true number of nodes down to the limit. It has their true solutions and cost too, if
// those are the same for all of the nodes at each depth.
pub spec fn Probe.is_true<Node: Exact>(
  self,
  root: Node,
  children: fn(Node) -> List<Node>,
  is_solution: fn(Node) -> Bool,
  cost: fn(Node) -> Cost,
  limit: Int,
) -> Bool {
  covered = nodes_above(root, children, limit + 1)
  @tally.nodes.value() == covered.size
    and (not is_uniform(root, children, limit, is_solution)
      or @tally.solutions.value() == covered.count(is_solution))
    and (not is_uniform(root, children, limit, cost) or @tally.cost.value() == covered.sum(cost))
}

// Every rule for one probe of this tree.
pub spec fn Probe.keeps_rules<Node: Exact>(
  self,
  root: Node,
  children: fn(Node) -> List<Node>,
  is_solution: fn(Node) -> Bool,
  cost: fn(Node) -> Cost,
  budget: Int,
  limit: Int,
) -> Bool {
  opaque

  @ends_truly(root, children, limit)
    and covers_listed(@tally, root, children, is_solution, cost, budget, limit)
    and (not branches_uniformly(root, children, limit)
      or @is_true(root, children, is_solution, cost, limit))
    and (not lists_all(root, children, budget, limit)
      or is_tally_of(@tally, nodes_above(root, children, limit + 1), is_solution, cost))
}

// The figures are exactly those of these nodes.
pub spec fn Figures.are_those_of<Node: Exact>(
  self,
  nodes: [Node],
  is_solution: fn(Node) -> Bool,
  cost: fn(Node) -> Cost,
) -> Bool {
  @nodes.is_exactly(nodes.size)
    and @solutions.is_exactly(nodes.count(is_solution))
    and @cost.is_exactly(nodes.sum(cost))
}
