// Sends one probe from where the exact count stopped to the bottom of the tree, or the depth limit.
import big { Integer }
import ./dice { Dice }
import ./generation { Generation, are_groups_of, by_category }
import ./options { Options }
import ./positive { Positive }
import ./tally { Cost, Measure, Tally, added }
import ./top { Frontier }
import ./truth {
  branches_uniformly, ends_at, has_leaf, is_among, is_same_for_all, is_tally_of, is_uniform,
  nodes_above, row_at, row_adds_on, share_of, true_amount,
}

// A frontier that's sorted by category once, so that a probe can sample it without reading it all.
// `depth` is the unfinished one.
pub type Start<Node: Owned + Copy, Category: Key + Owned + Copy> {
  pub readonly depth: Size,
  unfinished: Map<Category, List<Node>>,
  unopened: Map<Category, List<Node>>,
  pub readonly frontier: ProofOnly<Frontier<Node>>,
}

// Probes from here carry on where the exact count of this tree stopped.
pub spec fn Start.is_in(self, root: Node, children: fn(Node) -> List<Node>) -> Bool {
  @frontier.is_at(root, children, @depth)
    and are_groups_of(@unfinished, @frontier.unfinished)
    and are_groups_of(@unopened, @frontier.unopened)
}

// What a probe estimates for each depth that it reached, from the start's depth on.
pub data Descent { levels: List<Tally>, is_cut_off: Bool }

pub fn Start.new(
  take frontier: Frontier<Node>,
  depth: Size,
  category: fn(Node) -> Category,
) -> Start<Node, Category> {
  claim result.depth == depth and identical(result.frontier, old frontier)
  claim are_groups_of(result.unfinished, old frontier.unfinished)
  claim are_groups_of(result.unopened, old frontier.unopened)

  Start {
    depth,
    frontier: proof_only(frontier),
    unfinished: by_category(take frontier.unfinished, category),
    unopened: by_category(take frontier.unopened, category),
  }
}

// `unfinished_tally` is that of the nodes that the exact count listed at the start's depth.
pub fn Start.descend<Node: Owned + Copy, Category: Key + Owned + Copy, E>(
  self,
  root: ProofOnly<Node>,
  unfinished_tally: Tally,
  options: Options,
  children: fn(Node) -> List<Node> fails E,
  is_solution: fn(Node) -> Bool,
  cost: fn(Node) -> Cost,
  category: fn(Node) -> Category,
  edit dice: any Dice,
) -> Descent fails E {
  proved require @depth <= options.depth_limit

  // Children are only listed by a step down, which starts from no more nodes than the width.
  // There's one step to reach the start's depth, and one from each depth that the probe covers.
  claim before Generation<Node, Category>.next(parents) { parents.is_within(options.width) }
  claim if succeeds { Generation.next.calls.size == result.levels.size + 1 }

  // No step starts from a node below the limit.
  claim before Generation<Node, Category>.next(parents) {
    not @is_in(root, children) or parents.is_no_deeper_than(root, children, options.depth_limit)
  }

  // It covers nothing below the limit, and it's cut off nowhere else.
  claim if succeeds { result.levels.size <= options.depth_limit + 1 - @depth }
  claim if succeeds and result.is_cut_off { @depth + result.levels.size > options.depth_limit }

  // It's cut off only if the tree goes on below it, and otherwise it has come to a leaf.
  claim if succeeds and @is_in(root, children) and result.is_cut_off {
    row_at(root, children, options.depth_limit + 1).size > 0
  }

  claim if succeeds and @is_in(root, children) and not result.is_cut_off {
    result.levels.size > 0
      and has_leaf(row_at(root, children, @depth + result.levels.size - 1), children)
  }

  // It includes the tally of the nodes that the exact count listed.
  claim if succeeds and @is_in(root, children) {
    every measure: Measure {
      added(result.levels, measure) >= unfinished_tally.get(measure).value()
    }
  }

  // It adds nothing to that, if there are no other nodes from there down to the limit.
  claim if succeeds
      and @is_in(root, children)
      and @frontier.unopened.flat_map(children).size == 0
      and (@depth == options.depth_limit or row_at(root, children, @depth + 1).size == 0) {
    every measure: Measure {
      added(result.levels, measure) == unfinished_tally.get(measure).value()
    }
  }

  // With uniform branching, it gives the truth for any measure that's uniform too.
  claim if succeeds
      and @is_in(root, children)
      and is_tally_of(unfinished_tally, @frontier.unfinished, is_solution, cost)
      and branches_uniformly(root, children, options.depth_limit) {
    every measure: Measure {
      if is_uniform(
        root,
        children,
        options.depth_limit,
        node => share_of(node, measure, is_solution, cost),
      ) {
        true_amount(nodes_above(root, children, @depth), measure, is_solution, cost)
            + added(result.levels, measure)
          == true_amount(
            nodes_above(root, children, options.depth_limit + 1),
            measure,
            is_solution,
            cost,
          )
      }
    }
  }

  unlisted = @sample_unlisted(root, options.width, children, category, edit dice)
  first_level = @first_tally(root, children, unfinished_tally, unlisted, is_solution, cost)
  var generation = @first_generation(root, children, unlisted, edit dice)
  var levels = List<Tally>()
  while not generation.members.is_empty() and @depth + levels.size <= options.depth_limit {
    decreases options.depth_limit - levels.size
    invariant Generation.next.calls.size == levels.size + 1
    invariant if @is_in(root, children) {
      generation.is_drawn_from(row_at(root, children, @depth + levels.size))
    }

    invariant if @is_in(root, children) and generation.members.is_empty() {
      levels.size > 0 and has_leaf(row_at(root, children, @depth + levels.size - 1), children)
    }

    invariant levels.is_empty()
      or every measure: Measure { added(levels, measure) >= first_level.get(measure).value() }

    invariant if levels.size == 1 {
      every measure: Measure { added(levels, measure) == first_level.get(measure).value() }
    }

    invariant if @is_in(root, children) and levels.size > 1 {
      row_at(root, children, @depth + 1).size > 0
    }

    invariant if @is_in(root, children)
        and branches_uniformly(root, children, options.depth_limit)
        and @depth + levels.size <= options.depth_limit {
      generation.weight() == row_at(root, children, @depth + levels.size).size
    }

    invariant if @is_in(root, children)
        and is_tally_of(unfinished_tally, @frontier.unfinished, is_solution, cost)
        and branches_uniformly(root, children, options.depth_limit) {
      every measure: Measure {
        if is_uniform(
          root,
          children,
          options.depth_limit,
          node => share_of(node, measure, is_solution, cost),
        ) {
          true_amount(nodes_above(root, children, @depth), measure, is_solution, cost)
              + added(levels, measure)
            == true_amount(
              nodes_above(root, children, @depth + levels.size),
              measure,
              is_solution,
              cost,
            )
        }
      }
    }

    level = if levels.is_empty() { first_level } else { generation.tally(is_solution, cost) }
    proof if @is_in(root, children) {
      generation.needs_nodes(row_at(root, children, @depth + levels.size))
    }

    proof if @is_in(root, children) and branches_uniformly(root, children, options.depth_limit) {
      row = row_at(root, children, @depth + levels.size)
      row_adds_on(root, children, @depth + levels.size, is_solution, cost)
      prove every measure: Measure {
        if is_tally_of(unfinished_tally, @frontier.unfinished, is_solution, cost)
            and is_uniform(
              root,
              children,
              options.depth_limit,
              node => share_of(node, measure, is_solution, cost),
            ) {
          level.get(measure).value() == true_amount(row, measure, is_solution, cost)
        }
      } by {
        if levels.is_empty() {
          prove is_same_for_all(row_at(root, children, @depth - 1), node => children(node).size)
          prove is_same_for_all(row, node => share_of(node, measure, is_solution, cost))
        } else {
          generation.has_true_amount(row, measure, is_solution, cost)
        }
      }
    }

    // The width only limits the listing of children, so every category is tallied first.
    levels.push(level)
    spec tallied = generation
    generation.narrow(options.width, edit dice)
    spec parents = generation
    proof if @is_in(root, children) {
      parents.stays_in_row(tallied, row_at(root, children, @depth + levels.size - 1))
    }

    generation = generation.next(children, category, edit dice)
    proof if @is_in(root, children) {
      row = row_at(root, children, @depth + levels.size - 1)
      generation.stays_in_tree(parents, row, children)
      if generation.members.is_empty() { parents.finds_leaf(row, children) }
      if branches_uniformly(root, children, options.depth_limit)
          and @depth + levels.size <= options.depth_limit {
        parents.has_true_families(row, children)
      }
    }
  }

  proof if @is_in(root, children) {
    generation.needs_nodes(row_at(root, children, @depth + levels.size))
    if row_at(root, children, @depth + levels.size).size == 0 {
      ends_at(root, children, @depth + levels.size, options.depth_limit + 1)
    }

    if row_at(root, children, options.depth_limit + 1).size == 0 {
      ends_at(root, children, options.depth_limit + 1, @depth + levels.size)
    }
  }

  // A probe that finds only leaves at the limit has lost nothing, so it isn't cut off.
  Descent { levels, is_cut_off: not generation.members.is_empty() }
}

// The generation stands for the children of the nodes that the exact count didn't open.
spec fn Start.is_sampled_by(
  self,
  unlisted: Generation<Node, Category>,
  root: Node,
  children: fn(Node) -> List<Node>,
) -> Bool {
  rest = @frontier.unopened.flat_map(children)
  unlisted.is_drawn_from(rest)
    and (not is_same_for_all(row_at(root, children, @depth - 1), node => children(node).size)
      or unlisted.weight() == rest.size)
}

// Samples the part of the start's depth that the exact count didn't list.
fn Start.sample_unlisted<Node: Owned + Copy, Category: Key + Owned + Copy, E>(
  self,
  root: ProofOnly<Node>,
  width: Positive?,
  children: fn(Node) -> List<Node> fails E,
  category: fn(Node) -> Category,
  edit dice: any Dice,
) -> Generation<Node, Category> fails E {
  claim before Generation<Node, Category>.next(from) { from.is_within(width) }
  claim before Generation<Node, Category>.next(from) {
    not @is_in(root, children) or from.is_drawn_from(row_at(root, children, @depth - 1))
  }

  claim if succeeds { Generation.next.calls.size == 1 }
  claim if succeeds and @is_in(root, children) { @is_sampled_by(result, root, children) }

  var parents = Generation<Node, Category>.new()
  parents.merge_groups(@unopened, Integer.from_int(1), edit dice)
  spec merged = parents
  parents.narrow(width, edit dice)
  proof if @is_in(root, children) { parents.stays_in_row(merged, @frontier.unopened) }
  unlisted = parents.next(children, category, edit dice)
  proof if @is_in(root, children) {
    unlisted.stays_in_tree(parents, @frontier.unopened, children)
    if is_same_for_all(row_at(root, children, @depth - 1), node => children(node).size) {
      parents.has_true_families(@frontier.unopened, children)
    }
  }

  unlisted
}

// The listed nodes are tallied already, so only the rest of their depth is estimated.
fn Start.first_tally<Node: Owned + Copy, Category: Key + Owned + Copy, E>(
  self,
  root: ProofOnly<Node>,
  children: fn(Node) -> List<Node> fails E,
  unfinished_tally: Tally,
  unlisted: Generation<Node, Category>,
  is_solution: fn(Node) -> Bool,
  cost: fn(Node) -> Cost,
) -> Tally {
  claim every measure: Measure {
    result.get(measure).value() >= unfinished_tally.get(measure).value()
  }

  claim if @is_sampled_by(unlisted, root, children)
      and @frontier.unopened.flat_map(children).size == 0 {
    every measure: Measure {
      result.get(measure).value() == unfinished_tally.get(measure).value()
    }
  }

  // Where the nodes are alike, the listed ones and the sample make up the whole depth.
  claim every measure: Measure {
    if @is_in(root, children)
        and is_tally_of(unfinished_tally, @frontier.unfinished, is_solution, cost)
        and @is_sampled_by(unlisted, root, children)
        and is_same_for_all(row_at(root, children, @depth - 1), node => children(node).size)
        and is_same_for_all(
          row_at(root, children, @depth),
          node => share_of(node, measure, is_solution, cost),
        ) {
      result.get(measure).value()
        == true_amount(row_at(root, children, @depth), measure, is_solution, cost)
    }
  } by {
    @frontier.splits_row(root, children, @depth)
    unlisted.has_true_amount(@frontier.unopened.flat_map(children), measure, is_solution, cost)
  }

  unfinished_tally.plus(unlisted.tally(is_solution, cost))
}

// The listed nodes join every probe, so that it can go on below them too.
fn Start.first_generation<Node: Owned + Copy, Category: Key + Owned + Copy, E>(
  self,
  root: ProofOnly<Node>,
  children: fn(Node) -> List<Node> fails E,
  take unlisted: Generation<Node, Category>,
  edit dice: any Dice,
) -> Generation<Node, Category> {
  spec is_sample = @is_in(root, children) and @is_sampled_by(old unlisted, root, children)

  claim if is_sample {
    not result.members.is_empty() and result.is_drawn_from(row_at(root, children, @depth))
  }

  claim if is_sample
      and is_same_for_all(row_at(root, children, @depth - 1), node => children(node).size) {
    result.weight() == row_at(root, children, @depth).size
  }

  var generation = unlisted
  generation.merge_groups(@unfinished, Integer.from_int(1), edit dice)
  proof if is_sample { @frontier.splits_row(root, children, @depth) }

  generation
}
