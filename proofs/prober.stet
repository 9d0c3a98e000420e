// A lemma on a survey's report.
part of prober

pub proof fn Prober.reports_truly(
  self,
  survey: Survey,
  children: fn(Node) -> List<Node>,
  is_solution: fn(Node) -> Bool,
  cost: fn(Node) -> Cost,
) {
  require @is_true_with(survey, children, is_solution, cost), not survey.probes.is_empty()

  claim if survey.report() returns found {
    found.keeps_rules(
      @root, children, is_solution, cost, @options.exact_budget, @options.depth_limit,
    )
  }

  prove every depth: Int {
    if depth >= @start.depth {
      nodes_above(@root, children, depth + 1).size > @options.exact_budget
    }
  } by {
    @start.frontier.splits_row(@root, children, @start.depth)
    deeper_has_more(@root, children, @start.depth + 1, depth + 1)
  }

  prove every measure: Measure {
    added(survey.counted, measure)
      == true_amount(nodes_above(@root, children, survey.counted.size), measure, is_solution, cost)
  } by {
    true_levels_add_up(survey.counted, @root, children, is_solution, cost, measure)
  }

  @start.frontier.is_just_listed(
    @root, children, is_solution, cost, @start.depth, @options.exact_budget, @options.depth_limit,
    survey.listed,
  )

  if survey.report() returns found {
    prove found.is_mean_of_probes()
    prove every depth, level in found.levels {
      if level.source is :counted {
        depth < survey.counted.size
          and level.figures.are_those_of(row_at(@root, children, depth), is_solution, cost)
      }
    }

    prove found.counts_top(
      @root, children, is_solution, cost, @options.exact_budget, @options.depth_limit,
    )
    prove every probe in found.probes {
      probe.keeps_rules(
        @root, children, is_solution, cost, @options.exact_budget, @options.depth_limit,
      )
    }

    prove found.warns_truly()
  }
}
