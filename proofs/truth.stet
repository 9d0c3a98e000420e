// Lemmas about the rows of a tree.
part of truth

pub proof fn true_levels_add_up<Node: Exact>(
  levels: [Tally],
  root: Node,
  children: fn(Node) -> List<Node>,
  is_solution: fn(Node) -> Bool,
  cost: fn(Node) -> Cost,
) {
  require are_true(levels, root, children, is_solution, cost)

  claim every measure: Measure {
    added(levels, measure)
      == true_amount(nodes_above(root, children, levels.size), measure, is_solution, cost)
  }

  if levels.size > 0 {
    true_levels_add_up(levels[..levels.size - 1], root, children, is_solution, cost)
  }
}

pub proof fn row_adds_on<Node: Exact>(
  root: Node,
  children: fn(Node) -> List<Node>,
  depth: Int,
  is_solution: fn(Node) -> Bool,
  cost: fn(Node) -> Cost,
) {
  require depth >= 0

  claim every measure: Measure {
    true_amount(nodes_above(root, children, depth + 1), measure, is_solution, cost)
      == true_amount(nodes_above(root, children, depth), measure, is_solution, cost)
        + true_amount(row_at(root, children, depth), measure, is_solution, cost)
  }
}

pub proof fn families_add_up<Node: Exact>(nodes: [Node], children: fn(Node) -> List<Node>) {
  claim nodes.sum(node => children(node).size) == nodes.flat_map(children).size
}

pub spec fn is_prefix<Node: Exact>(first: [Node], all: [Node]) -> Bool {
  first.size <= all.size and identical(first, all[..first.size])
}

pub proof fn covers_prefix<Node: Exact>(
  tally: Tally,
  first: [Node],
  all: [Node],
  is_solution: fn(Node) -> Bool,
  cost: fn(Node) -> Cost,
) {
  require is_prefix(first, all), covers(tally, all, is_solution, cost)

  claim covers(tally, first, is_solution, cost)
}

pub proof fn deeper_has_more<Node: Exact>(
  root: Node,
  children: fn(Node) -> List<Node>,
  a: Int,
  b: Int,
) {
  require a <= b

  claim is_prefix(nodes_above(root, children, a), nodes_above(root, children, b))
}

pub proof fn opening_more_lists_more<Node: Exact>(
  root: Node,
  children: fn(Node) -> List<Node>,
  depth: Int,
  a: Int,
  b: Int,
) {
  require depth >= 0, 0 <= a <= b <= row_at(root, children, depth).size

  claim is_prefix(listed_after(root, children, depth, a), listed_after(root, children, depth, b))
  claim is_prefix(listed_after(root, children, depth, b), nodes_above(root, children, depth + 2))

  row = row_at(root, children, depth)
  flat_map_join(row[..a], row[a..b], children)
  flat_map_join(row[..b], row[b..], children)
}

// There's nothing below an empty depth.
pub proof fn ends_at<Node: Exact>(
  root: Node,
  children: fn(Node) -> List<Node>,
  end: Int,
  depth: Int,
) {
  require row_at(root, children, end).size == 0

  claim nodes_above(root, children, depth).size <= nodes_above(root, children, end).size
  claim if depth >= end {
    row_at(root, children, depth).size == 0
      and identical(nodes_above(root, children, depth), nodes_above(root, children, end))
  }
}
