// The nodes that one probe holds at one depth. This is the stratified sampling of Pang Chen's
// "Heuristic Sampling" (1992). With a single category, it's Knuth's random walk (1975).
import big { Integer }
import ./dice { Dice, shuffle }
import ./positive { Positive }
import ./tally { Cost, Measure, Tally }
import ./thinning { thin }
import ./truth {
  branches_uniformly, families_add_up, has_leaf, is_among, is_same_for_all, is_uniform_in, row_at,
  share_of, true_amount,
}

part proofs/generation

// A node that stands for `weight` nodes of its category.
pub data Representative<Node: Owned + Copy> { node: Node, weight: Integer }
  where not weight.negative

pub type Generation<Node: Owned + Copy, Category: Key + Owned + Copy> {
  pub readonly members: Map<Category, Representative<Node>>,
}

pub fn Generation.new() -> Generation<Node, Category> { Generation { members: Map() } }

// How many nodes the generation stands for.
pub spec fn Generation.weight(self) -> Int {
  claim result >= 0

  @members.values().sum(member => member.weight.value())
}

pub spec fn Generation.is_within(self, width: Positive?) -> Bool {
  if width is some(most) { @members.size <= most } else { true }
}

pub spec fn Generation.weighted_sum(self, f: fn(Node) -> Int) -> Int {
  @members.values().sum(member => member.weight.value() * f(member.node))
}

pub spec fn Generation.weight_of(self, category: Category) -> Int {
  if @members.get(category) is some(member) { member.weight.value() } else { 0 }
}

pub spec fn Generation.is_drawn_from(self, nodes: [Node]) -> Bool {
  every _, member in @members { is_among(member.node, nodes) }
}

pub spec fn Generation.is_no_deeper_than(
  self,
  root: Node,
  children: fn(Node) -> List<Node>,
  limit: Int,
) -> Bool {
  any depth in 0..=limit { @is_drawn_from(row_at(root, children, depth)) }
}

// Adds a node's weight to its category. The node takes over as the representative with a chance
// equal to its share of the new total. So in the end each node that was merged is there in
// proportion to its weight, which is what keeps the estimates right on average.
pub fn Generation.merge(
  edit self,
  take category: Category,
  take node: Node,
  weight: Integer,
  edit dice: any Dice,
) {
  claim @weight() == (old self).weight() + weight.value()
  claim @members.size == (old @members).size + if (old @members).has(old category) { 0 } else { 1 }
  claim @weight_of(old category) == (old self).weight_of(old category) + weight.value()
  claim @members.get(old category) is some(kept)
    and (identical(kept.node, old node)
      or ((old @members).get(old category) is some(was) and identical(kept.node, was.node)))

  claim every other: Category {
    other == old category or identical(@members.get(other), (old @members).get(other))
  }

  if edit @members.get(category) is some(member) {
    member.weight = member.weight.add(weight)
    if dice.wins(weight, member.weight) { member.node = node }
  } else {
    @members[category] = Representative { node, weight }
  }
}

// Merges a random node from each group, which stands for the whole group.
// `weight` is that of a single node.
pub fn Generation.merge_groups(
  edit self,
  groups: Map<Category, List<Node>>,
  weight: Integer,
  edit dice: any Dice,
) {
  claim @weight() == (old self).weight() + weight.value() * groups.values().sum(nodes => nodes.size)
  claim @members.is_empty() == ((old @members).is_empty() and groups.is_empty())
  claim every key, member in @members {
    (groups.get(key) is some(group) and is_among(member.node, group))
      or ((old @members).get(key) is some(was) and identical(member.node, was.node))
  }

  for category, nodes in groups {
    node = nodes[dice.pick(nodes.size)]
    @merge(category, node, weight.mul_int(nodes.size), edit dice)
  }
}

pub spec fn Generation.keeps_nodes_of(self, wider: Generation<Node, Category>) -> Bool {
  opaque

  every _, member in @members {
    any _, was in wider.members { identical(member.node, was.node) }
  }
}

// Keeps no more members than the width, and passes the others' weight on to them. If there's
// nothing to drop, it uses no random numbers, so a width that's never exceeded changes no report.
pub fn Generation.narrow(edit self, width: Positive?, edit dice: any Dice) {
  claim @is_within(width)
  claim if (old @members).size <= (width else Int.max_value()) {
    identical(self, old self) and identical(dice, old dice)
  }

  // It loses no weight and invents none, and the nodes that it keeps are among those that it had.
  claim @weight() == (old self).weight() and @members.is_empty() == (old @members).is_empty()
  claim @keeps_nodes_of(old self)

  most = width else return
  if @members.size <= most { return }

  // `thin` chooses at even spacings, and the sort keeps the order of ties. So without the shuffle,
  // a pattern in how children are listed would decide which categories go on together.
  var ranked = replace(edit @members, Map()).into_list()
  shuffle(edit ranked, edit dice)
  ranked.sort_with((a, b) => a.1.weight.compare(b.1.weight) > 0)
  weights = ranked.map(entry => entry.1.weight)

  // The prover can find this by itself, but only by a long search.
  prove weights.sum(weight => weight.value()) == (old self).weight() by {
    prove ranked.sum(entry => entry.1.weight.value()) == (old self).weight()
  }

  for survivor in thin(weights, most, edit dice) {
    (category, member) = ranked[survivor.at]
    @merge(category, member.node, survivor.weight, edit dice)
  }
}

pub spec fn Generation.is_born_of(
  self,
  parents: Generation<Node, Category>,
  children: fn(Node) -> List<Node>,
) -> Bool {
  every _, member in @members {
    any _, parent in parents.members { is_among(member.node, children(parent.node)) }
  }
}

// Its members are children of the parents', and it has each parent's weight once for each child.
// It's empty only if the parents are all leaves.
pub spec fn Generation.follows(
  self,
  parents: Generation<Node, Category>,
  children: fn(Node) -> List<Node>,
) -> Bool {
  @is_born_of(parents, children)
    and @weight()
      == parents.members.values().sum(parent => parent.weight.value() * children(parent.node).size)
    and (not @members.is_empty()
      or every _, parent in parents.members { children(parent.node).size == 0 })
}

// Returns the generation one depth down, where each child starts with its parent's weight.
pub fn Generation.next<Node: Owned + Copy, Category: Key + Owned + Copy, E>(
  self,
  children: fn(Node) -> List<Node> fails E,
  category: fn(Node) -> Category,
  edit dice: any Dice,
) -> Generation<Node, Category> fails E {
  claim if succeeds { result.follows(self, children) }

  var next = Generation<Node, Category>.new()
  for _, parent in @members {
    // The prover can find this one by itself, but not reliably.
    invariant next.weight() + _rest.entry_list()
        .sum(entry => entry.value.weight.value() * children(entry.value.node).size)
      == @members.values().sum(other => other.weight.value() * children(other.node).size)

    invariant next.is_born_of(self, children)
    invariant if next.members.is_empty() {
      every key, done in @members { _rest.has(key) or children(done.node).size == 0 }
    }

    // A weight can have thousands of digits, so siblings are merged a category at a time.
    next.merge_groups(by_category(children(parent.node), category), parent.weight, edit dice)
  }

  next
}

// Each member counts for as many nodes as its weight.
pub spec fn Generation.is_tallied_by(
  self,
  tally: Tally,
  is_solution: fn(Node) -> Bool,
  cost: fn(Node) -> Cost,
) -> Bool {
  every measure: Measure {
    amount = tally.get(measure).value()
    amount >= 0 and amount == @weighted_sum(node => share_of(node, measure, is_solution, cost))
  }
}

pub fn Generation.tally(self, is_solution: fn(Node) -> Bool, cost: fn(Node) -> Cost) -> Tally {
  claim result.nodes.value() == @weight()
  claim @is_tallied_by(result, is_solution, cost)

  var tally = Tally.zero()
  for _, member in @members {
    // The prover can find this by itself, but not for every caller's functions.
    invariant every measure: Measure {
      tally.get(measure).value() + _rest.entry_list().sum(
        entry => entry.value.weight.value() * share_of(entry.value.node, measure, is_solution, cost)
      ) == @weighted_sum(node => share_of(node, measure, is_solution, cost))
    }

    tally.count(is_solution(member.node), cost(member.node), member.weight)
  }

  tally
}

pub spec fn are_groups_of<Node: Owned + Copy, Category: Key + Owned + Copy>(
  groups: Map<Category, List<Node>>,
  nodes: [Node],
) -> Bool {
  groups.values().sum(group => group.size) == nodes.size and every _, group in groups {
    every node in group { is_among(node, nodes) }
  }
}

pub fn by_category<Node: Owned + Copy, Category: Key + Owned + Copy>(
  take nodes: List<Node>,
  category: fn(Node) -> Category,
) -> Map<Category, List<Node>> {
  claim are_groups_of(result, old nodes)

  var groups = Map<Category, List<Node>>()
  for at, node in take nodes {
    invariant groups.values().sum(group => group.size) == at
    invariant every _, group in groups {
      every member in group { is_among(member, old nodes) }
    }

    key = category(node)
    groups.get_or_insert(key, []).push(node)
  }

  groups
}
