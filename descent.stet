// Sends one probe from where the exact count stopped to the bottom of the tree, or the depth limit.
import big { Integer }
import ./dice { Dice }
import ./generation { Generation, are_groups_of, by_category, estimates_row }
import ./options { Options }
import ./positive { Positive }
import ./tally { Cost, Measure, Tally, added }
import ./top { Frontier }
import ./truth {
  branches_uniformly, ends_at, has_leaf, is_same_for_all, is_tally_of, is_uniform_in, nodes_above,
  row_adds_on, row_at, share_of, true_amount,
}

part proofs/descent

// A frontier that's sorted by category once, so that a probe can sample it without reading it all.
// `depth` is the unfinished one.
pub type Start<Node: Owned + Copy, Category: Key + Owned + Copy> {
  pub readonly depth: Size,
  unfinished: Map<Category, List<Node>>,
  unopened: Map<Category, List<Node>>,
  pub readonly frontier: ProofOnly<Frontier<Node>>,
}

// Probes from here carry on where the exact count of this tree stopped.
pub spec fn Start.is_in(self, root: Node, children: fn(Node) -> List<Node>) -> Bool {
  @frontier.is_at(root, children, @depth)
    and are_groups_of(@unfinished, @frontier.unfinished)
    and are_groups_of(@unopened, @frontier.unopened)
}

// What a probe estimates for each depth that it reached, from the start's depth on.
pub data Descent { levels: List<Tally>, is_cut_off: Bool }

pub fn Start.new(
  take frontier: Frontier<Node>,
  depth: Size,
  category: fn(Node) -> Category,
) -> Start<Node, Category> {
  claim result.depth == depth and identical(result.frontier, old frontier)
  claim are_groups_of(result.unfinished, old frontier.unfinished)
  claim are_groups_of(result.unopened, old frontier.unopened)

  Start {
    depth,
    frontier: proof_only(frontier),
    unfinished: by_category(take frontier.unfinished, category),
    unopened: by_category(take frontier.unopened, category),
  }
}

// At each depth, a probe tallies its generation, narrows it to the width, and steps down.
// `unfinished_tally` is that of the nodes that the exact count listed at the start's depth.
//
// `root` is only here so that the claims can name the tree. The same goes for the helpers below,
// and for `children` in those that never call it.
pub fn Start.descend<Node: Owned + Copy, Category: Key + Owned + Copy, E>(
  self,
  root: ProofOnly<Node>,
  unfinished_tally: Tally,
  options: Options,
  children: fn(Node) -> List<Node> fails E,
  is_solution: fn(Node) -> Bool,
  cost: fn(Node) -> Cost,
  category: fn(Node) -> Category,
  edit dice: any Dice,
) -> Descent fails E {
  proved require @depth <= options.depth_limit

  spec is_in_tree = @is_in(root, children)
  spec limit = options.depth_limit

  // Children are only listed by a step down, from no more nodes than the width and none below the
  // limit. There's one step to reach the start's depth, and one from each depth that's covered.
  claim before Generation<Node, Category>.next(parents) { parents.is_within(options.width) }
  claim before Generation<Node, Category>.next(parents) {
    not is_in_tree or parents.is_no_deeper_than(root, children, limit)
  }

  claim if succeeds { Generation.next.calls.size == result.levels.size + 1 }

  // It covers nothing below the limit, and it's cut off nowhere else.
  claim if succeeds { @depth + result.levels.size <= limit + 1 }
  claim if succeeds and result.is_cut_off { @depth + result.levels.size > limit }
  claim if succeeds and is_in_tree { @ends_truly(result, root, children, limit) }
  claim if succeeds and is_in_tree {
    @tallies_truly(result.levels, unfinished_tally, root, children, is_solution, cost, limit)
  }

  unlisted = @sample_unlisted(root, options.width, children, category, edit dice)
  first_level = @first_tally(root, children, unfinished_tally, unlisted, is_solution, cost)
  var generation = @first_generation(root, children, unlisted, edit dice)
  var levels = List<Tally>()
  while not generation.members.is_empty() and @depth + levels.size <= options.depth_limit {
    decreases limit - levels.size
    invariant Generation.next.calls.size == levels.size + 1
    invariant levels.is_empty() or identical(levels[0], first_level)
    invariant if is_in_tree {
      (levels.size > 0 or not generation.members.is_empty())
        and generation.samples(root, children, @depth + levels.size, limit)
        and @estimates_later_rows(levels, root, children, is_solution, cost, limit)
    }

    proof if is_in_tree {
      generation.tallies_sample(root, children, is_solution, cost, @depth + levels.size, limit)
    }

    // The width only limits the listing of children, so every category is tallied first. The first
    // level is apart, since its listed nodes have their true tally and not a representative's.
    levels.push(if levels.is_empty() { first_level } else { generation.tally(is_solution, cost) })
    generation.narrow(options.width, edit dice)
    generation = generation.next(children, category, edit dice)
  }

  // A probe that finds only leaves at the limit has lost nothing, so it isn't cut off.
  descent = Descent { levels, is_cut_off: not generation.members.is_empty() }
  proof if is_in_tree {
    @finishes_truly(descent, generation, unfinished_tally, root, children, is_solution, cost, limit)
  }

  descent
}

// A probe is cut off only if the tree goes on below the limit, and otherwise it has come to a leaf.
pub spec fn Start.ends_truly(
  self,
  descent: Descent,
  root: Node,
  children: fn(Node) -> List<Node>,
  limit: Int,
) -> Bool {
  if descent.is_cut_off { return row_at(root, children, limit + 1).size > 0 }
  descent.levels.size > 0
    and has_leaf(row_at(root, children, @depth + descent.levels.size - 1), children)
}

// A probe's levels include the tally of the unfinished depth's listed nodes. They add nothing to
// it if there are no other nodes from there down to the limit, and they're true in a uniform tree.
pub spec fn Start.tallies_truly(
  self,
  levels: [Tally],
  unfinished_tally: Tally,
  root: Node,
  children: fn(Node) -> List<Node>,
  is_solution: fn(Node) -> Bool,
  cost: fn(Node) -> Cost,
  limit: Int,
) -> Bool {
  opaque

  has_no_others = @frontier.unopened.flat_map(children).size == 0
    and (@depth == limit or row_at(root, children, @depth + 1).size == 0)
  every measure: Measure {
    sum = added(levels, measure)
    sum >= unfinished_tally.get(measure).value()
      and (not has_no_others or sum == unfinished_tally.get(measure).value())
      and if is_tally_of(unfinished_tally, @frontier.unfinished, is_solution, cost)
          and is_uniform_in(root, children, is_solution, cost, limit, measure) {
            true_amount(nodes_above(root, children, @depth), measure, is_solution, cost) + sum
              == true_amount(nodes_above(root, children, limit + 1), measure, is_solution, cost)
          }
  }
}

// Samples the part of the start's depth that the exact count didn't list.
fn Start.sample_unlisted<Node: Owned + Copy, Category: Key + Owned + Copy, E>(
  self,
  root: ProofOnly<Node>,
  width: Positive?,
  children: fn(Node) -> List<Node> fails E,
  category: fn(Node) -> Category,
  edit dice: any Dice,
) -> Generation<Node, Category> fails E {
  claim before Generation<Node, Category>.next(from) { from.is_within(width) }
  claim before Generation<Node, Category>.next(from) {
    not @is_in(root, children) or from.is_drawn_from(row_at(root, children, @depth - 1))
  }

  claim if succeeds { Generation.next.calls.size == 1 }
  claim if succeeds and @is_in(root, children) { @is_sampled_by(result, root, children) }

  var parents = Generation<Node, Category>.new()
  parents.merge_groups(@unopened, Integer.from_int(1), edit dice)
  spec merged = parents
  parents.narrow(width, edit dice)
  proof if @is_in(root, children) { parents.stays_in_row(merged, @frontier.unopened) }
  unlisted = parents.next(children, category, edit dice)
  proof if @is_in(root, children) {
    unlisted.stays_in_tree(parents, @frontier.unopened, children)
    if is_same_for_all(row_at(root, children, @depth - 1), node => children(node).size) {
      parents.has_true_families(@frontier.unopened, children)
    }
  }

  unlisted
}

// The listed nodes are tallied already, so only the rest of their depth is estimated.
fn Start.first_tally<Node: Owned + Copy, Category: Key + Owned + Copy, E>(
  self,
  root: ProofOnly<Node>,
  children: fn(Node) -> List<Node> fails E,
  unfinished_tally: Tally,
  unlisted: Generation<Node, Category>,
  is_solution: fn(Node) -> Bool,
  cost: fn(Node) -> Cost,
) -> Tally {
  claim every measure: Measure {
    result.get(measure).value() >= unfinished_tally.get(measure).value()
  }

  claim if @is_sampled_by(unlisted, root, children) {
    @is_first_tally(result, unfinished_tally, root, children, is_solution, cost)
  } by {
    @adds_sample(result, unfinished_tally, unlisted, root, children, is_solution, cost)
  }

  unfinished_tally.plus(unlisted.tally(is_solution, cost))
}

// The listed nodes join every probe, so that it can go on below them too.
fn Start.first_generation<Node: Owned + Copy, Category: Key + Owned + Copy, E>(
  self,
  root: ProofOnly<Node>,
  children: fn(Node) -> List<Node> fails E,
  take unlisted: Generation<Node, Category>,
  edit dice: any Dice,
) -> Generation<Node, Category> {
  spec is_sample = @is_in(root, children) and @is_sampled_by(old unlisted, root, children)

  claim if is_sample {
    not result.members.is_empty() and result.is_drawn_from(row_at(root, children, @depth))
  }

  claim if is_sample
      and is_same_for_all(row_at(root, children, @depth - 1), node => children(node).size) {
    result.weight() == row_at(root, children, @depth).size
  }

  var generation = unlisted
  generation.merge_groups(@unfinished, Integer.from_int(1), edit dice)
  proof if is_sample { @frontier.splits_row(root, children, @depth) }

  generation
}
