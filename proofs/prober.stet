// Lemmas on a survey's probes and its report.
part of prober

// The probe that a survey makes of a descent keeps the rules.
proof fn Prober.probes_truly(
  self,
  survey: Survey,
  descent: Descent,
  probe: Probe,
  children: fn(Node) -> List<Node>,
  is_solution: fn(Node) -> Bool,
  cost: fn(Node) -> Cost,
) {
  spec budget = @options.exact_budget
  spec limit = @options.depth_limit

  require @is_true_with(survey, children, is_solution, cost)
  require @may_find(descent, children, is_solution, cost)
  require probe.is_cut_off == descent.is_cut_off
  require probe.depth == survey.counted.size + descent.levels.size - 1
  require every measure: Measure {
    probe.tally.get(measure).value()
      == added(survey.counted, measure) + added(descent.levels, measure)
  }

  claim probe.keeps_rules(@root, children, is_solution, cost, budget, limit)

  true_levels_add_up(survey.counted, @root, children, is_solution, cost)
  if @stop is :within_limit(tally) {
    unfold @start.tallies_truly(descent.levels, tally, @root, children, is_solution, cost, limit)
  }

  prove probe.ends_truly(@root, children, limit)
  prove if branches_uniformly(@root, children, limit) {
    probe.is_true(@root, children, is_solution, cost, limit)
  }

  @start.frontier.bounds_listed(
    @root, children, is_solution, cost, @start.depth, budget, limit, probe.tally,
  )

  prove if lists_all(@root, children, budget, limit) {
    is_tally_of(probe.tally, nodes_above(@root, children, limit + 1), is_solution, cost)
  } by {
    if @stop is :within_limit(_) {
      @start.frontier.leaves_nothing(@root, children, @start.depth, budget, limit)
    }
  }
}

pub proof fn Prober.reports_truly(
  self,
  survey: Survey,
  children: fn(Node) -> List<Node>,
  is_solution: fn(Node) -> Bool,
  cost: fn(Node) -> Cost,
) {
  spec budget = @options.exact_budget
  spec limit = @options.depth_limit

  require @is_true_with(survey, children, is_solution, cost), not survey.probes.is_empty()

  claim if survey.report() returns found {
    found.keeps_rules(@root, children, is_solution, cost, budget, limit)
  }

  prove every depth: Int {
    if depth >= @start.depth { nodes_above(@root, children, depth + 1).size > budget }
  } by {
    @start.frontier.splits_row(@root, children, @start.depth)
    deeper_has_more(@root, children, @start.depth + 1, depth + 1)
  }

  @start.frontier.is_just_listed(
    @root, children, is_solution, cost, @start.depth, budget, limit, survey.listed,
  )

  if survey.report() returns found {
    prove every depth, level in found.levels {
      if level.source is :counted {
        depth < survey.counted.size
          and level.figures.are_those_of(row_at(@root, children, depth), is_solution, cost)
      }
    }
  }
}
