// The nodes that one probe holds at one depth. This is the stratified sampling of Pang Chen's
// "Heuristic Sampling" (1992). With a single category, it's Knuth's random walk (1975).
import big { Integer }
import ./dice { Dice }

// A node that stands for `weight` nodes of its category.
pub data Representative<Node: Owned> { node: Node, weight: Integer }

pub type Generation<Node: Owned, Category: Key + Owned + Copy> {
  pub readonly members: Map<Category, Representative<Node>>,
}

pub fn Generation.new() -> Generation<Node, Category> { Generation { members: Map() } }

// Adds a node's weight to its category. The node takes over as the representative with a chance
// equal to its share of the new total. So in the end each node that was merged is there in
// proportion to its weight, which is what keeps the estimates right on average.
pub fn Generation.merge(
  edit self,
  take category: Category,
  take node: Node,
  weight: Integer,
  edit dice: any Dice,
) {
  if edit @members.get(category) is some(member) {
    member.weight = member.weight.add(weight)
    if dice.wins(weight, member.weight) { member.node = node }
  } else {
    @members[category] = Representative { node, weight }
  }
}
