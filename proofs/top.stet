// Lemmas about where the exact count stopped.
part of top

pub proof fn Frontier.splits_row(self, root: Node, children: fn(Node) -> List<Node>, depth: Int) {
  require @is_at(root, children, depth)

  claim identical(row_at(root, children, depth), @unfinished + @unopened.flat_map(children))
}

// The tree has nodes at every depth down to the unfinished one.
pub proof fn Frontier.shows_more(
  self,
  root: Node,
  children: fn(Node) -> List<Node>,
  stop: Int,
  depth: Int,
) {
  require @is_at(root, children, stop), depth <= stop

  claim row_at(root, children, depth).size > 0

  if row_at(root, children, depth).size == 0 { ends_at(root, children, depth, stop) }
}

// The count was over its budget before it came to any node that it didn't open.
proof fn Frontier.bounds_opened(
  self,
  root: Node,
  children: fn(Node) -> List<Node>,
  stop: Int,
  budget: Int,
  depth: Int,
  at: Int,
) {
  require @is_at(root, children, stop), depth >= 0, 0 <= at < row_at(root, children, depth).size
  require nodes_above(root, children, stop).size + @unfinished.size > budget

  spec opened = row_at(root, children, stop - 1).size - @unopened.size

  claim if listed_after(root, children, depth, at).size <= budget {
    depth + 1 < stop or (depth + 1 == stop and at < opened)
  }

  if depth + 1 > stop {
    @splits_row(root, children, stop)
    deeper_has_more(root, children, stop + 1, depth + 1)
  } else if depth + 1 == stop and at >= opened {
    opening_more_lists_more(root, children, depth, opened, at)
  }
}

// The counted depths and the unfinished one have all that the count listed.
pub proof fn Frontier.bounds_listed(
  self,
  root: Node,
  children: fn(Node) -> List<Node>,
  is_solution: fn(Node) -> Bool,
  cost: fn(Node) -> Cost,
  stop: Int,
  budget: Int,
  limit: Int,
  tally: Tally,
) {
  require @is_at(root, children, stop), limit >= 0
  require nodes_above(root, children, stop).size + @unfinished.size > budget
  require covers(tally, @listed(root, children, stop, limit), is_solution, cost)

  claim covers_listed(tally, root, children, is_solution, cost, budget, limit)

  listed = @listed(root, children, stop, limit)
  deeper_has_more(root, children, 1, min(stop, limit + 1))
  covers_prefix(tally, [root], listed, is_solution, cost)
  prove every depth in 0..limit {
    every at in 0..row_at(root, children, depth).size {
      if listed_after(root, children, depth, at).size <= budget {
        covers(tally, listed_after(root, children, depth, at + 1), is_solution, cost)
      }
    }
  } by {
    @bounds_opened(root, children, stop, budget, depth, at)
    if depth + 1 < stop {
      opening_more_lists_more(root, children, depth, at, at + 1)
      deeper_has_more(root, children, depth + 2, min(stop, limit + 1))
    }

    covers_prefix(tally, listed_after(root, children, depth, at + 1), listed, is_solution, cost)
  }
}

// And it listed no others.
pub proof fn Frontier.is_just_listed(
  self,
  root: Node,
  children: fn(Node) -> List<Node>,
  is_solution: fn(Node) -> Bool,
  cost: fn(Node) -> Cost,
  stop: Int,
  budget: Int,
  limit: Int,
  tally: Tally,
) {
  require @is_at(root, children, stop), @is_first_over(root, children, stop, budget), limit >= 0
  require nodes_above(root, children, stop).size <= budget
  require nodes_above(root, children, stop).size + @unfinished.size > budget
  require is_tally_of(tally, @listed(root, children, stop, limit), is_solution, cost)

  claim is_tally_of_listed(tally, root, children, is_solution, cost, budget, limit)

  if stop > limit {
    deeper_has_more(root, children, limit + 1, stop)
  } else {
    @splits_row(root, children, stop)
    deeper_has_more(root, children, stop + 1, limit + 1)
    at = row_at(root, children, stop - 1).size - @unopened.size - 1
    prove identical(
      listed_after(root, children, stop - 1, at + 1),
      @listed(root, children, stop, limit),
    )
  }
}

// If the count listed every node down to the limit, there's nothing left for a probe to estimate.
pub proof fn Frontier.leaves_nothing(
  self,
  root: Node,
  children: fn(Node) -> List<Node>,
  stop: Int,
  budget: Int,
  limit: Int,
) {
  require @is_at(root, children, stop), stop <= limit, lists_all(root, children, budget, limit)
  require nodes_above(root, children, stop).size + @unfinished.size > budget

  claim @unopened.flat_map(children).size == 0
  claim stop == limit or row_at(root, children, stop + 1).size == 0
  claim identical(@listed(root, children, stop, limit), nodes_above(root, children, limit + 1))

  // The count opened every parent above the limit, so the nodes that it didn't open are leaves.
  prove every at in 0..@unopened.size { children(@unopened[at]).size == 0 }

  @splits_row(root, children, stop)
  if stop < limit {
    row = row_at(root, children, stop)

    // The count opened no node of the unfinished depth, so those have to be leaves too.
    prove every at in 0..row.size { children(row[at]).size == 0 } by {
      // It was over its budget before it came to this one.
      @bounds_opened(root, children, stop, budget, stop, at)
    }

    ends_at(root, children, stop + 1, limit + 1)
  }
}
