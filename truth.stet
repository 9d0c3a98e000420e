// What's true of the caller's tree, for the claims to compare a report with. None of it ever runs,
// and it shares nothing with the code that it judges.
import ./tally { Facts, Measure, Tally, added }

// The nodes at a depth, from left to right.
pub spec fn row_at<Node: Exact>(
  root: Node,
  children: fn(Node) -> List<Node>,
  depth: Int,
) -> List<Node> {
  if depth <= 0 { [root] } else { row_at(root, children, depth - 1).flat_map(children) }
}

// The nodes at all of the depths before this one.
pub spec fn nodes_above<Node: Exact>(
  root: Node,
  children: fn(Node) -> List<Node>,
  depth: Int,
) -> List<Node> {
  if depth <= 0 { return [] }
  nodes_above(root, children, depth - 1) + row_at(root, children, depth - 1)
}

// The tree has no more nodes than this, however far down one looks.
pub spec fn fits<Node: Exact>(root: Node, children: fn(Node) -> List<Node>, budget: Int) -> Bool {
  every depth: Int { nodes_above(root, children, depth).size <= budget }
}

// How many nodes a breadth-first search has seen, once it has listed the children of the first
// `opened` nodes at this depth.
pub spec fn seen_after<Node: Exact>(
  root: Node,
  children: fn(Node) -> List<Node>,
  depth: Int,
  opened: Int,
) -> Int {
  require 0 <= opened <= row_at(root, children, depth).size

  nodes_above(root, children, depth + 1).size
    + row_at(root, children, depth)[..opened].flat_map(children).size
}

// The exact count opens one more node whenever it's still within its budget. This is at least as
// many nodes as it sees that way, down to the limit.
pub spec fn covers_seen<Node: Exact>(
  nodes: Int,
  root: Node,
  children: fn(Node) -> List<Node>,
  budget: Int,
  limit: Int,
) -> Bool {
  nodes >= 1 and every depth in 0..limit {
    every at in 0..row_at(root, children, depth).size {
      if seen_after(root, children, depth, at) <= budget {
        nodes >= seen_after(root, children, depth, at + 1)
      }
    }
  }
}

pub spec fn has_leaf<Node: Exact>(nodes: [Node], children: fn(Node) -> List<Node>) -> Bool {
  any node in nodes { children(node).size == 0 }
}

// A node needn't have `==`, so this stands in for `has`.
pub spec fn is_among<Node: Exact>(node: Node, nodes: [Node]) -> Bool {
  any other in nodes { identical(other, node) }
}

pub spec fn true_amount<Node: Exact>(
  nodes: [Node],
  measure: Measure,
  facts: fn(Node) -> Facts,
) -> Int {
  match measure {
    :nodes => nodes.size
    :solutions => nodes.count(node => facts(node).is_solution)
    :cost => nodes.sum(node => facts(node).cost)
  }
}

// What one node adds to a measure.
pub spec fn share_of(facts: Facts, measure: Measure) -> Int {
  match measure {
    :nodes => 1
    :solutions => if facts.is_solution { 1 } else { 0 }
    :cost => facts.cost
  }
}

pub spec fn is_same_for_all<Node: Exact, T: Exact>(nodes: [Node], f: fn(Node) -> T) -> Bool {
  every node in nodes { identical(f(node), f(nodes[0])) }
}

// At each depth down to the limit, `f` gives all of the nodes there the same answer.
pub spec fn is_uniform<Node: Exact, T: Exact>(
  root: Node,
  children: fn(Node) -> List<Node>,
  limit: Int,
  f: fn(Node) -> T,
) -> Bool {
  every depth in 0..=limit { is_same_for_all(row_at(root, children, depth), f) }
}

// The children of the nodes at the limit aren't estimated, so those may differ.
pub spec fn branches_uniformly<Node: Exact>(
  root: Node,
  children: fn(Node) -> List<Node>,
  limit: Int,
) -> Bool {
  is_uniform(root, children, limit - 1, node => children(node).size)
}

// These are the true tallies of the tree's first depths.
pub spec fn are_true<Node: Exact>(
  levels: [Tally],
  root: Node,
  children: fn(Node) -> List<Node>,
  facts: fn(Node) -> Facts,
) -> Bool {
  every depth, level in levels {
    every measure: Measure {
      level.get(measure).value() == true_amount(row_at(root, children, depth), measure, facts)
    }
  }
}

pub proof fn true_levels_add_up<Node: Exact>(
  levels: [Tally],
  root: Node,
  children: fn(Node) -> List<Node>,
  facts: fn(Node) -> Facts,
  measure: Measure,
) {
  require are_true(levels, root, children, facts)

  claim added(levels, measure)
    == true_amount(nodes_above(root, children, levels.size), measure, facts)

  if levels.size > 0 {
    true_levels_add_up(levels[..levels.size - 1], root, children, facts, measure)
  }
}

pub proof fn shares_add_up<Node: Exact>(nodes: [Node], measure: Measure, facts: fn(Node) -> Facts) {
  claim nodes.sum(node => share_of(facts(node), measure)) == true_amount(nodes, measure, facts)
}

pub proof fn families_add_up<Node: Exact>(nodes: [Node], children: fn(Node) -> List<Node>) {
  claim nodes.sum(node => children(node).size) == nodes.flat_map(children).size
}

pub proof fn child_is_in_next_row<Node: Exact>(
  row: [Node],
  children: fn(Node) -> List<Node>,
  parent: Node,
  child: Node,
) {
  require is_among(parent, row), is_among(child, children(parent))

  claim is_among(child, row.flat_map(children))

  rest = row[..row.size - 1]
  if is_among(parent, rest) { child_is_in_next_row(rest, children, parent, child) }
}

pub proof fn deeper_has_more<Node: Exact>(
  root: Node,
  children: fn(Node) -> List<Node>,
  a: Int,
  b: Int,
) {
  require a <= b

  claim nodes_above(root, children, a).size <= nodes_above(root, children, b).size
}

pub proof fn opening_more_sees_more<Node: Exact>(
  root: Node,
  children: fn(Node) -> List<Node>,
  depth: Int,
  a: Int,
  b: Int,
) {
  require depth >= 0, 0 <= a <= b <= row_at(root, children, depth).size

  claim seen_after(root, children, depth, a) <= seen_after(root, children, depth, b)
  claim seen_after(root, children, depth, b) <= nodes_above(root, children, depth + 2).size

  row = row_at(root, children, depth)
  flat_map_join(row[..a], row[a..b], children)
  flat_map_join(row[..b], row[b..], children)
}

// There's nothing below an empty depth.
pub proof fn ends_at<Node: Exact>(
  root: Node,
  children: fn(Node) -> List<Node>,
  end: Int,
  depth: Int,
) {
  require row_at(root, children, end).size == 0

  claim nodes_above(root, children, depth).size <= nodes_above(root, children, end).size
  claim if depth >= end {
    row_at(root, children, depth).size == 0
      and identical(nodes_above(root, children, depth), nodes_above(root, children, end))
  }
}
