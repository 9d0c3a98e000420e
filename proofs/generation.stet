// Lemmas on how a probe's nodes relate to the tree's.
part of generation

pub proof fn Generation.needs_nodes(self, row: [Node]) {
  require @is_drawn_from(row)

  claim @members.is_empty() or row.size > 0
}

pub proof fn Generation.stays_in_row(self, wider: Generation<Node, Category>, row: [Node]) {
  require wider.is_drawn_from(row), @keeps_nodes_of(wider)

  claim @is_drawn_from(row)
}

pub proof fn Generation.finds_leaf(self, row: [Node], children: fn(Node) -> List<Node>) {
  require @is_drawn_from(row), not @members.is_empty()
  require every _, member in @members { children(member.node).size == 0 }

  claim has_leaf(row, children)
}

// Where the nodes are alike, it doesn't matter which of them were kept.
pub proof fn Generation.stands_in_for(self, row: [Node], f: fn(Node) -> Int) {
  require @is_drawn_from(row), @weight() == row.size, is_same_for_all(row, f)

  claim @weighted_sum(f) == row.sum(f)

  if row.size > 0 {
    sum_scaled(
      @members.values(),
      f(row[0]),
      member => member.weight.value(),
      member => member.weight.value() * f(member.node),
    )
  }
}

pub proof fn Generation.has_true_families(self, row: [Node], children: fn(Node) -> List<Node>) {
  require @is_drawn_from(row), @weight() == row.size
  require is_same_for_all(row, node => children(node).size)

  claim @members.values().sum(parent => parent.weight.value() * children(parent.node).size)
    == row.flat_map(children).size

  @stands_in_for(row, node => children(node).size)
  families_add_up(row, children)
}

pub proof fn Generation.has_true_amount(
  self,
  row: [Node],
  measure: Measure,
  is_solution: fn(Node) -> Bool,
  cost: fn(Node) -> Cost,
) {
  require @is_drawn_from(row), @weight() == row.size
  require is_same_for_all(row, node => share_of(node, measure, is_solution, cost))

  claim @weighted_sum(node => share_of(node, measure, is_solution, cost))
    == true_amount(row, measure, is_solution, cost)

  @stands_in_for(row, node => share_of(node, measure, is_solution, cost))
}

pub proof fn Generation.stays_in_tree(
  self,
  parents: Generation<Node, Category>,
  row: [Node],
  children: fn(Node) -> List<Node>,
) {
  require parents.is_drawn_from(row), @is_born_of(parents, children)

  claim @is_drawn_from(row.flat_map(children))
}
