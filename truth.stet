// What's true of the caller's tree, for the claims to compare a report with. None of it ever runs,
// and it shares nothing with the code that it judges.
import ./tally { Cost, Measure, Tally, added }

part proofs/truth

// The nodes at a depth, from left to right.
pub spec fn row_at<Node: Exact>(
  root: Node,
  children: fn(Node) -> List<Node>,
  depth: Int,
) -> List<Node> {
  if depth <= 0 { [root] } else { row_at(root, children, depth - 1).flat_map(children) }
}

// The nodes at all of the depths before this one.
pub spec fn nodes_above<Node: Exact>(
  root: Node,
  children: fn(Node) -> List<Node>,
  depth: Int,
) -> List<Node> {
  if depth <= 0 { return [] }
  nodes_above(root, children, depth - 1) + row_at(root, children, depth - 1)
}

// The tree has no more nodes than this, however far down one looks.
pub spec fn fits<Node: Exact>(root: Node, children: fn(Node) -> List<Node>, budget: Int) -> Bool {
  every depth: Int { nodes_above(root, children, depth).size <= budget }
}

// The nodes that a breadth-first search has listed, with the root, once it has opened the first
// `opened` nodes at this depth.
pub spec fn listed_after<Node: Exact>(
  root: Node,
  children: fn(Node) -> List<Node>,
  depth: Int,
  opened: Int,
) -> List<Node> {
  require 0 <= opened <= row_at(root, children, depth).size

  nodes_above(root, children, depth + 1)
    + row_at(root, children, depth)[..opened].flat_map(children)
}

// The exact count opens one more node whenever it's still within its budget. This is at least as
// much as there is in the nodes that it lists that way, down to the limit.
pub spec fn covers_listed<Node: Exact>(
  tally: Tally,
  root: Node,
  children: fn(Node) -> List<Node>,
  is_solution: fn(Node) -> Bool,
  cost: fn(Node) -> Cost,
  budget: Int,
  limit: Int,
) -> Bool {
  covers(tally, [root], is_solution, cost) and every depth in 0..limit {
    every at in 0..row_at(root, children, depth).size {
      if listed_after(root, children, depth, at).size <= budget {
        covers(tally, listed_after(root, children, depth, at + 1), is_solution, cost)
      }
    }
  }
}

// This is just what there is in the nodes that the exact count lists, down to the limit.
pub spec fn is_tally_of_listed<Node: Exact>(
  tally: Tally,
  root: Node,
  children: fn(Node) -> List<Node>,
  is_solution: fn(Node) -> Bool,
  cost: fn(Node) -> Cost,
  budget: Int,
  limit: Int,
) -> Bool {
  opaque

  covered = nodes_above(root, children, limit + 1)
  if covered.size <= budget { return is_tally_of(tally, covered, is_solution, cost) }

  // The count stops at the family that takes it over its budget.
  any depth in 0..limit {
    any at in 0..row_at(root, children, depth).size {
      listed = listed_after(root, children, depth, at + 1)
      listed_after(root, children, depth, at).size <= budget < listed.size
        and is_tally_of(tally, listed, is_solution, cost)
    }
  }
}

// The exact count lists every node down to the limit, since it opens each parent above there.
pub spec fn lists_all<Node: Exact>(
  root: Node,
  children: fn(Node) -> List<Node>,
  budget: Int,
  limit: Int,
) -> Bool {
  every depth in 0..limit {
    every at, node in row_at(root, children, depth) {
      children(node).size == 0 or listed_after(root, children, depth, at).size <= budget
    }
  }
}

pub spec fn covers<Node: Exact>(
  tally: Tally,
  nodes: [Node],
  is_solution: fn(Node) -> Bool,
  cost: fn(Node) -> Cost,
) -> Bool {
  tally.nodes.value() >= nodes.size
    and tally.solutions.value() >= nodes.count(is_solution)
    and tally.cost.value() >= nodes.sum(cost)
}

pub spec fn is_tally_of<Node: Exact>(
  tally: Tally,
  nodes: [Node],
  is_solution: fn(Node) -> Bool,
  cost: fn(Node) -> Cost,
) -> Bool {
  tally.nodes.value() == nodes.size
    and tally.solutions.value() == nodes.count(is_solution)
    and tally.cost.value() == nodes.sum(cost)
}

pub spec fn has_leaf<Node: Exact>(nodes: [Node], children: fn(Node) -> List<Node>) -> Bool {
  any node in nodes { children(node).size == 0 }
}

// A node needn't have `==`, so this stands in for `has`.
pub spec fn is_among<Node: Exact>(node: Node, nodes: [Node]) -> Bool {
  any other in nodes { identical(other, node) }
}

pub spec fn true_amount<Node: Exact>(
  nodes: [Node],
  measure: Measure,
  is_solution: fn(Node) -> Bool,
  cost: fn(Node) -> Cost,
) -> Int {
  match measure {
    :nodes => nodes.size
    :solutions => nodes.count(is_solution)
    :cost => nodes.sum(cost)
  }
}

// What one node adds to a measure.
pub spec fn share_of<Node: Exact>(
  node: Node,
  measure: Measure,
  is_solution: fn(Node) -> Bool,
  cost: fn(Node) -> Cost,
) -> Int {
  match measure {
    :nodes => 1
    :solutions => if is_solution(node) { 1 } else { 0 }
    :cost => cost(node)
  }
}

pub spec fn is_same_for_all<Node: Exact, T: Exact>(nodes: [Node], f: fn(Node) -> T) -> Bool {
  every node in nodes { identical(f(node), f(nodes[0])) }
}

// At each depth down to the limit, `f` gives all of the nodes there the same answer.
pub spec fn is_uniform<Node: Exact, T: Exact>(
  root: Node,
  children: fn(Node) -> List<Node>,
  limit: Int,
  f: fn(Node) -> T,
) -> Bool {
  every depth in 0..=limit { is_same_for_all(row_at(root, children, depth), f) }
}

// The children of the nodes at the limit aren't estimated, so those may differ.
pub spec fn branches_uniformly<Node: Exact>(
  root: Node,
  children: fn(Node) -> List<Node>,
  limit: Int,
) -> Bool {
  is_uniform(root, children, limit - 1, node => children(node).size)
}

// The tree branches uniformly, and the nodes at each depth all add as much to this measure.
pub spec fn is_uniform_in<Node: Exact>(
  root: Node,
  children: fn(Node) -> List<Node>,
  is_solution: fn(Node) -> Bool,
  cost: fn(Node) -> Cost,
  limit: Int,
  measure: Measure,
) -> Bool {
  branches_uniformly(root, children, limit)
    and is_uniform(root, children, limit, node => share_of(node, measure, is_solution, cost))
}

// These are the true tallies of the tree's first depths.
pub spec fn are_true<Node: Exact>(
  levels: [Tally],
  root: Node,
  children: fn(Node) -> List<Node>,
  is_solution: fn(Node) -> Bool,
  cost: fn(Node) -> Cost,
) -> Bool {
  every depth, level in levels {
    every measure: Measure {
      level.get(measure).value()
        == true_amount(row_at(root, children, depth), measure, is_solution, cost)
    }
  }
}
