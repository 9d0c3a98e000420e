// Lemmas on how a probe's nodes relate to the tree's.
part of generation

pub proof fn Generation.needs_nodes(self, row: [Node]) {
  require @is_drawn_from(row)

  claim @members.is_empty() or row.size > 0
}

pub proof fn Generation.stays_in_row(self, wider: Generation<Node, Category>, row: [Node]) {
  require wider.is_drawn_from(row), @keeps_nodes_of(wider)

  claim @is_drawn_from(row)
}

pub proof fn Generation.finds_leaf(self, row: [Node], children: fn(Node) -> List<Node>) {
  require @is_drawn_from(row), not @members.is_empty()
  require every _, member in @members { children(member.node).size == 0 }

  claim has_leaf(row, children)
}

// Where the nodes are alike, it doesn't matter which of them were kept.
pub proof fn Generation.stands_in_for(self, row: [Node], f: fn(Node) -> Int) {
  require @is_drawn_from(row), @weight() == row.size, is_same_for_all(row, f)

  claim @weighted_sum(f) == row.sum(f)

  if row.size > 0 {
    sum_scaled(
      @members.values(),
      f(row[0]),
      member => member.weight.value(),
      member => member.weight.value() * f(member.node),
    )
  }
}

pub proof fn Generation.has_true_families(self, row: [Node], children: fn(Node) -> List<Node>) {
  require @is_drawn_from(row), @weight() == row.size
  require is_same_for_all(row, node => children(node).size)

  claim @members.values().sum(parent => parent.weight.value() * children(parent.node).size)
    == row.flat_map(children).size

  @stands_in_for(row, node => children(node).size)
  families_add_up(row, children)
}

pub proof fn Generation.has_true_amount(
  self,
  row: [Node],
  measure: Measure,
  is_solution: fn(Node) -> Bool,
  cost: fn(Node) -> Cost,
) {
  require @is_drawn_from(row), @weight() == row.size
  require is_same_for_all(row, node => share_of(node, measure, is_solution, cost))

  claim @weighted_sum(node => share_of(node, measure, is_solution, cost))
    == true_amount(row, measure, is_solution, cost)

  @stands_in_for(row, node => share_of(node, measure, is_solution, cost))
}

pub proof fn Generation.stays_in_tree(
  self,
  parents: Generation<Node, Category>,
  row: [Node],
  children: fn(Node) -> List<Node>,
) {
  require parents.is_drawn_from(row), @is_born_of(parents, children)

  claim @is_drawn_from(row.flat_map(children))
}

// A probe could hold this generation at this depth. It's empty only just below a leaf, and with
// uniform branching it stands for as many nodes as there are.
pub spec fn Generation.samples(
  self,
  root: Node,
  children: fn(Node) -> List<Node>,
  depth: Int,
  limit: Int,
) -> Bool {
  row = row_at(root, children, depth)
  depth >= 1
    and @is_drawn_from(row)
    and (not @members.is_empty() or has_leaf(row_at(root, children, depth - 1), children))
    and (depth > limit or not branches_uniformly(root, children, limit) or @weight() == row.size)
}

// There are nodes at this depth, and the level has their true amount of any uniform measure.
pub spec fn estimates_row<Node: Exact>(
  level: Tally,
  root: Node,
  children: fn(Node) -> List<Node>,
  is_solution: fn(Node) -> Bool,
  cost: fn(Node) -> Cost,
  depth: Int,
  limit: Int,
) -> Bool {
  opaque

  row = row_at(root, children, depth)
  row.size > 0 and every measure: Measure {
    amount = level.get(measure).value()
    amount >= 0
      and (not is_uniform_in(root, children, is_solution, cost, limit, measure)
        or amount == true_amount(row, measure, is_solution, cost))
  }
}

pub proof fn Generation.tallies_sample(
  self,
  root: Node,
  children: fn(Node) -> List<Node>,
  is_solution: fn(Node) -> Bool,
  cost: fn(Node) -> Cost,
  depth: Int,
  limit: Int,
) {
  require @samples(root, children, depth, limit), not @members.is_empty(), depth <= limit

  claim every level: Tally {
    if @is_tallied_by(level, is_solution, cost) {
      estimates_row(level, root, children, is_solution, cost, depth, limit)
    }
  }

  row = row_at(root, children, depth)
  @needs_nodes(row)
  prove every measure: Measure {
    if is_uniform_in(root, children, is_solution, cost, limit, measure) {
      @weighted_sum(node => share_of(node, measure, is_solution, cost))
        == true_amount(row, measure, is_solution, cost)
    }
  } by {
    @has_true_amount(row, measure, is_solution, cost)
  }
}

// This lemma and the next have `about` lines, so that the prover applies them to each step of a
// probe, and the loop in `Start.descend` needn't cite them.
pub proof fn Generation.narrows_sample(
  self,
  wider: Generation<Node, Category>,
  root: Node,
  children: fn(Node) -> List<Node>,
  depth: Int,
  limit: Int,
) {
  about wider.samples(root, children, depth, limit), @keeps_nodes_of(wider)

  require wider.samples(root, children, depth, limit), @keeps_nodes_of(wider)
  require @weight() == wider.weight(), @members.is_empty() == wider.members.is_empty()

  claim @samples(root, children, depth, limit)
}

pub proof fn Generation.follows_sample(
  self,
  parents: Generation<Node, Category>,
  root: Node,
  children: fn(Node) -> List<Node>,
  depth: Int,
  limit: Int,
) {
  about parents.samples(root, children, depth, limit), @follows(parents, children)

  require parents.samples(root, children, depth, limit), not parents.members.is_empty()
  require @follows(parents, children)

  claim @samples(root, children, depth + 1, limit)

  row = row_at(root, children, depth)
  @stays_in_tree(parents, row, children)
  if @members.is_empty() { parents.finds_leaf(row, children) }
  if branches_uniformly(root, children, limit) and depth < limit {
    parents.has_true_families(row, children)
  }
}
