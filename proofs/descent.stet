// Lemmas on how a probe's levels add up.
part of descent

// The generation stands for the children of the nodes that the exact count didn't open.
spec fn Start.is_sampled_by(
  self,
  unlisted: Generation<Node, Category>,
  root: Node,
  children: fn(Node) -> List<Node>,
) -> Bool {
  rest = @frontier.unopened.flat_map(children)
  unlisted.is_drawn_from(rest)
    and (not is_same_for_all(row_at(root, children, @depth - 1), node => children(node).size)
      or unlisted.weight() == rest.size)
}

// The level includes the listed nodes' tally, and is just that if its depth has no others. Where
// the nodes are alike, it's the true tally of the whole depth.
spec fn Start.is_first_tally(
  self,
  level: Tally,
  unfinished_tally: Tally,
  root: Node,
  children: fn(Node) -> List<Node>,
  is_solution: fn(Node) -> Bool,
  cost: fn(Node) -> Cost,
) -> Bool {
  opaque

  row = row_at(root, children, @depth)
  every measure: Measure {
    amount = level.get(measure).value()
    amount >= unfinished_tally.get(measure).value()
      and (@frontier.unopened.flat_map(children).size > 0
        or amount == unfinished_tally.get(measure).value())
      and if @is_in(root, children)
          and is_tally_of(unfinished_tally, @frontier.unfinished, is_solution, cost)
          and is_same_for_all(row_at(root, children, @depth - 1), node => children(node).size)
          and is_same_for_all(row, node => share_of(node, measure, is_solution, cost)) {
            amount == true_amount(row, measure, is_solution, cost)
          }
  }
}

// The listed nodes and the sample make up the start's depth between them.
proof fn Start.adds_sample(
  self,
  level: Tally,
  unfinished_tally: Tally,
  unlisted: Generation<Node, Category>,
  root: Node,
  children: fn(Node) -> List<Node>,
  is_solution: fn(Node) -> Bool,
  cost: fn(Node) -> Cost,
) {
  require @is_sampled_by(unlisted, root, children)
  require every measure: Measure {
    sampled = unlisted.weighted_sum(node => share_of(node, measure, is_solution, cost))
    sampled >= 0 and level.get(measure).value() == unfinished_tally.get(measure).value() + sampled
  }

  claim @is_first_tally(level, unfinished_tally, root, children, is_solution, cost)

  row = row_at(root, children, @depth)
  rest = @frontier.unopened.flat_map(children)
  unlisted.needs_nodes(rest)
  prove every measure: Measure {
    if @is_in(root, children)
        and is_tally_of(unfinished_tally, @frontier.unfinished, is_solution, cost)
        and is_same_for_all(row_at(root, children, @depth - 1), node => children(node).size)
        and is_same_for_all(row, node => share_of(node, measure, is_solution, cost)) {
      level.get(measure).value() == true_amount(row, measure, is_solution, cost)
    }
  } by {
    @frontier.splits_row(root, children, @depth)
    unlisted.has_true_amount(rest, measure, is_solution, cost)
  }
}

// Each level but the first is an estimate of its own depth.
spec fn Start.estimates_later_rows(
  self,
  levels: [Tally],
  root: Node,
  children: fn(Node) -> List<Node>,
  is_solution: fn(Node) -> Bool,
  cost: fn(Node) -> Cost,
  limit: Int,
) -> Bool {
  every step in 1..levels.size {
    estimates_row(levels[step], root, children, is_solution, cost, @depth + step, limit)
  }
}

// The levels after the first take nothing away, and each is true where the tree is uniform.
proof fn Start.later_rows_add_up(
  self,
  levels: [Tally],
  root: Node,
  children: fn(Node) -> List<Node>,
  is_solution: fn(Node) -> Bool,
  cost: fn(Node) -> Cost,
  limit: Int,
  measure: Measure,
) {
  require levels.size > 0, @estimates_later_rows(levels, root, children, is_solution, cost, limit)

  spec later = added(levels, measure) - levels[0].get(measure).value()

  claim later >= 0
  claim if levels.size == 1 { later == 0 } else { row_at(root, children, @depth + 1).size > 0 }
  claim if is_uniform_in(root, children, is_solution, cost, limit, measure) {
    true_amount(nodes_above(root, children, @depth + 1), measure, is_solution, cost) + later
      == true_amount(nodes_above(root, children, @depth + levels.size), measure, is_solution, cost)
  }

  if levels.size > 1 {
    last = levels.size - 1
    @later_rows_add_up(levels[..last], root, children, is_solution, cost, limit, measure)
    unfold estimates_row(levels[last], root, children, is_solution, cost, @depth + last, limit)
  }
}

// The probe has stopped, for lack of nodes or at the limit. `next` is where it would have gone on.
proof fn Start.finishes_truly(
  self,
  descent: Descent,
  next: Generation<Node, Category>,
  unfinished_tally: Tally,
  root: Node,
  children: fn(Node) -> List<Node>,
  is_solution: fn(Node) -> Bool,
  cost: fn(Node) -> Cost,
  limit: Int,
) {
  spec levels = descent.levels
  spec end = @depth + levels.size

  require @is_in(root, children), levels.size > 0, end <= limit + 1
  require @is_first_tally(levels[0], unfinished_tally, root, children, is_solution, cost)
  require @estimates_later_rows(levels, root, children, is_solution, cost, limit)
  require next.samples(root, children, end, limit)
  require descent.is_cut_off == not next.members.is_empty(), not descent.is_cut_off or end > limit

  claim @ends_truly(descent, root, children, limit)
  claim @tallies_truly(levels, unfinished_tally, root, children, is_solution, cost, limit)

  next.needs_nodes(row_at(root, children, end))
  if row_at(root, children, end).size == 0 { ends_at(root, children, end, limit + 1) }

  row_adds_on(root, children, @depth, is_solution, cost)
  @later_rows_add_up(levels, root, children, is_solution, cost, limit, :nodes)
  @later_rows_add_up(levels, root, children, is_solution, cost, limit, :solutions)
  @later_rows_add_up(levels, root, children, is_solution, cost, limit, :cost)
}
