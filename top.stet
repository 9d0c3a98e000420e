// Counts the top of a tree exactly, one depth at a time, until the tree or the budget runs out.
import big { Integer }
import ./positive { Positive }
import ./tally { Cost, Measure, Tally, added }
import ./truth {
  are_true, covers, covers_listed, covers_prefix, deeper_has_more, ends_at, fits, is_tally_of,
  is_tally_of_listed, listed_after, lists_all, nodes_above, opening_more_lists_more, row_at,
  true_amount, true_levels_add_up,
}

part proofs/top

// `levels` has a tally for each depth that was counted in full. There's no frontier if those are
// the whole tree.
pub data Top<Node: Owned> { levels: List<Tally>, frontier: Frontier<Node>? }

// Where the counting stopped, which is usually partway through listing a depth. `unfinished` is
// what it has listed of that depth, and the rest of it is the children of the `unopened` nodes.
pub data Frontier<Node: Owned> { unfinished: List<Node>, unopened: List<Node> }

// The counting stopped partway through listing this depth of the tree.
pub spec fn Frontier.is_at(self, root: Node, children: fn(Node) -> List<Node>, depth: Int) -> Bool {
  last = row_at(root, children, depth - 1)
  opened = last.size - @unopened.size
  depth >= 1
    and opened >= 0
    and identical(@unopened, last[opened..])
    and identical(@unfinished, last[..opened].flat_map(children))
    and @unfinished.size > 0
}

// The count was within its budget until it opened its last node.
pub spec fn Frontier.is_first_over(
  self,
  root: Node,
  children: fn(Node) -> List<Node>,
  depth: Int,
  budget: Int,
) -> Bool {
  opaque

  last = row_at(root, children, depth - 1)
  opened = last.size - @unopened.size
  1 <= opened <= last.size and listed_after(root, children, depth - 1, opened - 1).size <= budget
}

// The nodes that the count listed down to the limit, if it stopped while listing the depth `stop`.
pub spec fn Frontier.listed(
  self,
  root: Node,
  children: fn(Node) -> List<Node>,
  stop: Int,
  limit: Int,
) -> List<Node> {
  if stop > limit { return nodes_above(root, children, limit + 1) }
  nodes_above(root, children, stop) + @unfinished
}

// The root is always counted, so the budget is at least 1.
pub fn count_top<Node: Owned + Copy, E>(
  root: Node,
  budget: Positive,
  children: fn(Node) -> List<Node> fails E,
  is_solution: fn(Node) -> Bool,
  cost: fn(Node) -> Cost,
) -> Top<Node> fails E {
  // The levels are the tree's first depths, they fit the budget, and each is tallied correctly.
  claim if succeeds {
    result.levels.size >= 1 and nodes_above(root, children, result.levels.size).size <= budget
  }

  claim if succeeds { are_true(result.levels, root, children, is_solution, cost) }
  claim if succeeds {
    every depth in 0..=result.levels.size {
      every measure: Measure {
        added(result.levels[..depth], measure)
          == true_amount(nodes_above(root, children, depth), measure, is_solution, cost)
      }
    }
  } by {
    true_levels_add_up(result.levels[..depth], root, children, is_solution, cost)
  }

  claim if succeeds { row_at(root, children, result.levels.size - 1).size > 0 }

  // It stops only at the bottom, or once it has listed more nodes than the budget.
  claim if succeeds { (result.frontier is none) == fits(root, children, budget) }
  claim if succeeds {
    depth = result.levels.size
    if result.frontier is some(frontier) {
      frontier.is_at(root, children, depth)
        and frontier.is_first_over(root, children, depth, budget)
        and nodes_above(root, children, depth).size + frontier.unfinished.size > budget
    } else {
      row_at(root, children, depth).size == 0
    }
  }

  var levels = List<Tally>(), level: List<Node> = [root], room = budget - 1
  while not level.is_empty() {
    invariant identical(level, row_at(root, children, levels.size))
    invariant row_at(root, children, levels.size - 1).size > 0
    invariant room >= 0
      and nodes_above(root, children, levels.size).size + level.size + room == budget
    invariant are_true(levels, root, children, is_solution, cost)

    levels.push(tally_each(level, is_solution, cost))

    var next = List<Node>()
    for at in 0..level.size {
      invariant identical(next, level[..at].flat_map(children)) and next.size <= room

      next.append(children(level[at]))

      // Finishing the depth first could take the budget times the branching in time and memory.
      if next.size > room {
        proof flat_map_join(level[..at + 1], level[at + 1..], children)
        prove nodes_above(root, children, levels.size + 1).size > budget
        frontier = Frontier { unfinished: next, unopened: level.split_off(at + 1) }
        return Top { levels, frontier }
      }
    }

    room -= next.size
    level = next
  }

  prove every depth: Int { nodes_above(root, children, depth).size <= budget } by {
    ends_at(root, children, levels.size, depth)
  }

  Top { levels, frontier: none }
}

pub fn tally_each<Node>(
  nodes: [Node],
  is_solution: fn(Node) -> Bool,
  cost: fn(Node) -> Cost,
) -> Tally {
  claim result.nodes.value() == nodes.size
  claim result.solutions.value() == nodes.count(is_solution)
  claim result.cost.value() == nodes.sum(cost)

  one = Integer.from_int(1)
  var tally = Tally.zero()
  for node in nodes { tally.count(is_solution(node), cost(node), one) }
  tally
}
