// Lemmas about the rows of a tree.
part of truth

pub proof fn true_levels_add_up<Node: Exact>(
  levels: [Tally],
  root: Node,
  children: fn(Node) -> List<Node>,
  facts: fn(Node) -> Facts,
  measure: Measure,
) {
  require are_true(levels, root, children, facts)

  claim added(levels, measure)
    == true_amount(nodes_above(root, children, levels.size), measure, facts)

  if levels.size > 0 {
    true_levels_add_up(levels[..levels.size - 1], root, children, facts, measure)
  }
}

pub proof fn families_add_up<Node: Exact>(nodes: [Node], children: fn(Node) -> List<Node>) {
  claim nodes.sum(node => children(node).size) == nodes.flat_map(children).size
}

pub proof fn deeper_has_more<Node: Exact>(
  root: Node,
  children: fn(Node) -> List<Node>,
  a: Int,
  b: Int,
) {
  require a <= b

  claim nodes_above(root, children, a).size <= nodes_above(root, children, b).size
}

pub proof fn opening_more_sees_more<Node: Exact>(
  root: Node,
  children: fn(Node) -> List<Node>,
  depth: Int,
  a: Int,
  b: Int,
) {
  require depth >= 0, 0 <= a <= b <= row_at(root, children, depth).size

  claim seen_after(root, children, depth, a) <= seen_after(root, children, depth, b)
  claim seen_after(root, children, depth, b) <= nodes_above(root, children, depth + 2).size

  row = row_at(root, children, depth)
  flat_map_join(row[..b], row[b..], children)
}

// There's nothing below an empty depth.
pub proof fn ends_at<Node: Exact>(
  root: Node,
  children: fn(Node) -> List<Node>,
  end: Int,
  depth: Int,
) {
  require row_at(root, children, end).size == 0

  claim nodes_above(root, children, depth).size <= nodes_above(root, children, end).size
  claim if depth >= end {
    row_at(root, children, depth).size == 0
      and identical(nodes_above(root, children, depth), nodes_above(root, children, end))
  }
}
