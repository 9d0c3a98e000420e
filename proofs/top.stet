// Lemmas about where the exact count stopped.
part of top

pub proof fn Frontier.splits_row(self, root: Node, children: fn(Node) -> List<Node>, depth: Int) {
  require @is_at(root, children, depth)

  claim identical(row_at(root, children, depth), @listed + @unopened.flat_map(children))
}

// The counted depths and the listed nodes are all that the count saw.
pub proof fn Frontier.bounds_seen(
  self,
  root: Node,
  children: fn(Node) -> List<Node>,
  stop: Int,
  budget: Int,
  limit: Int,
  nodes: Int,
) {
  require @is_at(root, children, stop), limit >= 0
  require nodes_above(root, children, stop).size + @listed.size > budget
  require if stop <= limit {
    nodes >= nodes_above(root, children, stop).size + @listed.size
  } else {
    nodes >= nodes_above(root, children, limit + 1).size
  }

  claim covers_seen(nodes, root, children, budget, limit)

  opened = row_at(root, children, stop - 1).size - @unopened.size
  deeper_has_more(root, children, 1, min(stop, limit + 1))
  prove every depth in 0..limit {
    every at in 0..row_at(root, children, depth).size {
      if seen_after(root, children, depth, at) <= budget {
        nodes >= seen_after(root, children, depth, at + 1)
      }
    }
  } by {
    if depth + 1 < stop {
      opening_more_sees_more(root, children, depth, at, at + 1)
      deeper_has_more(root, children, depth + 2, min(stop, limit + 1))
    } else if depth + 1 > stop {
      @splits_row(root, children, stop)
      deeper_has_more(root, children, stop + 1, depth + 1)
    } else if at < opened {
      opening_more_sees_more(root, children, depth, at + 1, opened)
    } else {
      opening_more_sees_more(root, children, depth, opened, at)
    }
  }
}
