// Counts the top of a tree exactly, one depth at a time, until the tree or the budget runs out.
import big { Integer }
import ./tally { Facts, Tally }

// How many nodes may be counted exactly. The root always is.
pub type Budget = Int where it >= 1

// `levels` has a tally for each depth that was counted in full. There's no frontier if those are
// the whole tree. `rows` has the nodes of each of those depths, for the claims to speak of.
pub data Top<Node: Owned> {
  levels: List<Tally>,
  frontier: Frontier<Node>?,
  rows: ProofOnly<List<List<Node>>>,
}

// Where the counting stopped, which is usually partway through listing a depth. That depth consists
// of the `listed` nodes and the children of the `unopened` ones.
pub data Frontier<Node: Owned> { listed: List<Node>, unopened: List<Node> }

pub fn count_top<Node: Owned + Copy, E>(
  root: Node,
  budget: Budget,
  children: fn(Node) -> List<Node> fails E,
  facts: fn(Node) -> Facts,
) -> Top<Node> fails E {
  // The rows are the tree's first depths, they fit the budget, and each is tallied correctly.
  claim if succeeds { result.rows.size >= 1 and identical(result.rows[0], [root]) }
  claim if succeeds {
    every depth in 1..result.rows.size {
      identical(result.rows[depth], result.rows[depth - 1].flat_map(children))
    }
  }

  claim if succeeds { result.rows.sum(row => row.size) <= budget }
  claim if succeeds { result.levels.size == result.rows.size }
  claim if succeeds {
    every depth, row in result.rows {
      result.levels[depth].nodes.value() == row.size
        and result.levels[depth].solutions.value() == row.count(node => facts(node).is_solution)
        and result.levels[depth].cost.value() == row.sum(node => facts(node).cost)
    }
  }

  // It stops only at the bottom, or once it has seen more nodes than the budget.
  claim if succeeds {
    last = result.rows[result.rows.size - 1]
    if result.frontier is some(frontier) {
      opened = last.size - frontier.unopened.size
      opened >= 0
        and identical(frontier.unopened, last[opened..])
        and identical(frontier.listed, last[..opened].flat_map(children))
        and result.rows.sum(row => row.size) + frontier.listed.size > budget
    } else {
      last.flat_map(children).size == 0
    }
  }

  var levels = List<Tally>(), level: List<Node> = [root], room = budget - 1
  var rows: ProofOnly<List<List<Node>>> = proof_only([])
  while not level.is_empty() {
    invariant room >= 0 and rows.sum(row => row.size) + level.size + room == budget

    invariant every depth, row in rows {
      levels[depth].nodes.value() == row.size
        and levels[depth].solutions.value() == row.count(node => facts(node).is_solution)
        and levels[depth].cost.value() == row.sum(node => facts(node).cost)
    }

    levels.push(tally_each(level, facts))
    rows = proof_only(rows + [level])

    var listed = List<Node>()
    for at in 0..level.size {
      invariant identical(listed, level[..at].flat_map(children)) and listed.size <= room

      listed.append(children(level[at]))

      // Finishing the depth first could take the budget times the branching in time and memory.
      if listed.size > room {
        return Top {
          levels,
          frontier: Frontier { listed, unopened: level.split_off(at + 1) },
          rows,
        }
      }
    }

    room -= listed.size
    level = listed
  }

  Top { levels, frontier: none, rows }
}

fn tally_each<Node>(nodes: [Node], facts: fn(Node) -> Facts) -> Tally {
  claim result.nodes.value() == nodes.size
  claim result.solutions.value() == nodes.count(node => facts(node).is_solution)
  claim result.cost.value() == nodes.sum(node => facts(node).cost)

  one = Integer.from_int(1)
  var tally = Tally.zero()
  for node in nodes { tally.count(facts(node), one) }
  tally
}
