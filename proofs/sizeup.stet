// A lemma on an open estimate's report.
part of sizeup

// Whenever it's read, its report keeps all of the rules.
pub proof fn OpenEstimate.reports_truly(
  self,
  root: Node,
  children: fn(Node) -> List<Node>,
  is_solution: fn(Node) -> Bool,
  cost: fn(Node) -> Cost,
) {
  require @is_of(root, children, is_solution, cost)

  claim if @report() returns some(found) {
    found.keeps_rules(
      root, children, is_solution, cost, @options.exact_budget, @options.depth_limit,
    )
  }

  match @state {
    :exact(counted) => {
      true_levels_add_up(counted, root, children, is_solution, cost)
      prove every depth: Int {
        if depth >= counted.size { row_at(root, children, depth).size == 0 }
      } by {
        ends_at(root, children, counted.size, depth)
      }
    }
    :probed(prober, survey) => if not survey.probes.is_empty() {
      prober.reports_truly(survey, children, is_solution, cost)
    }
  }
}
