// Sends one probe from where the exact count stopped to the bottom of the tree, or the depth limit.
import ./dice { Dice }
import ./generation { Generation }
import ./tally { Facts, Tally }
import ./top { Frontier }

// A frontier that's sorted by category once, so that a probe can sample it without reading it all.
// `depth` is that of the listed nodes.
pub type Start<Node: Owned, Category: Key + Owned + Copy> {
  depth: Size,
  listed: Map<Category, List<Node>>,
  unopened: Map<Category, List<Node>>,
}

// What a probe estimates for each depth that it reached, from the start's depth on.
pub data Descent { levels: List<Tally>, is_cut_off: Bool }

pub fn Start.new(
  take frontier: Frontier<Node>,
  depth: Size,
  category: fn(Node) -> Category,
) -> Start<Node, Category> {
  Start {
    depth,
    listed: by_category(take frontier.listed, category),
    unopened: by_category(take frontier.unopened, category),
  }
}

pub fn Start.descend<Node: Owned + Copy, Category: Key + Owned + Copy, E>(
  self,
  depth_limit: Size,
  children: fn(Node) -> List<Node> fails E,
  facts: fn(Node) -> Facts,
  category: fn(Node) -> Category,
  edit dice: any Dice,
) -> Descent fails E {
  // It covers nothing below the limit, and it's cut off nowhere else.
  claim if succeeds { result.levels.size <= max(0, depth_limit + 1 - @depth) }
  claim if succeeds and result.is_cut_off { @depth + result.levels.size > depth_limit }

  // The listed nodes join every probe, so none can miss what the exact count has already seen.
  var parents = Generation<Node, Category>.new()
  parents.merge_groups(@unopened, edit dice)
  var generation = parents.next(children, category, edit dice)
  generation.merge_groups(@listed, edit dice)

  var levels = List<Tally>()
  for _ in @depth..=depth_limit {
    if generation.members.is_empty() { break }
    levels.push(generation.tally(facts))
    generation = generation.next(children, category, edit dice)
  }

  // A probe that finds only leaves at the limit has lost nothing, so it isn't cut off.
  Descent { levels, is_cut_off: not generation.members.is_empty() }
}

fn by_category<Node: Owned, Category: Key + Owned + Copy>(
  take nodes: List<Node>,
  category: fn(Node) -> Category,
) -> Map<Category, List<Node>> {
  var groups = Map<Category, List<Node>>()
  for node in take nodes {
    key = category(node)
    groups.get_or_insert(key, []).push(node)
  }

  groups
}
