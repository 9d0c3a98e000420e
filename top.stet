// Counts the top of a tree exactly, one depth at a time, until the tree or the budget runs out.
import big { Integer }
import ./tally { Facts, Tally }

// How many nodes may be counted exactly. The root always is.
pub type Budget = Int where it >= 1

// `levels` has a tally for each depth that was counted in full. There's no frontier if those are
// the whole tree.
pub data Top<Node: Owned> { levels: List<Tally>, frontier: Frontier<Node>? }

// Where the counting stopped, which is usually partway through listing a depth. That depth consists
// of the `listed` nodes and the children of the `unopened` ones.
pub data Frontier<Node: Owned> { listed: List<Node>, unopened: List<Node> }

pub fn count_top<Node: Owned + Copy, E>(
  root: Node,
  budget: Budget,
  children: fn(Node) -> List<Node> fails E,
  facts: fn(Node) -> Facts,
) -> Top<Node> fails E {
  var levels = List<Tally>(), level: List<Node> = [root], room = budget - 1
  while not level.is_empty() {
    levels.push(tally_each(level, facts))

    var listed = List<Node>()
    for at in 0..level.size {
      listed.append(children(level[at]))

      // Finishing the depth first could take the budget times the branching in time and memory.
      if listed.size > room {
        return Top { levels, frontier: Frontier { listed, unopened: level.split_off(at + 1) } }
      }
    }

    room -= listed.size
    level = listed
  }

  Top { levels, frontier: none }
}

fn tally_each<Node>(nodes: [Node], facts: fn(Node) -> Facts) -> Tally {
  one = Integer.from_int(1)
  var tally = Tally.zero()
  for node in nodes { tally.count(facts(node), one) }
  tally
}
