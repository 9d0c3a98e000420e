// Applies the depth limit to an exact count that ran out of budget. The count itself pays no heed
// to the limit, in case the whole tree fits.
import ./survey { Survey }
import ./tally { Cost, Tally }
import ./top { tally_each }
import ./truth { is_tally_of }

// Where the count stopped, which decides what's left for the probes.
pub type Stop =
  // Its unfinished depth is one that the estimate covers. Each probe takes this tally of the nodes
  // that were listed there, and estimates the rest.
  | within_limit(Tally)

  // It finished every depth down to the limit, and listed a node below it. That settles the
  // estimate: the deeper nodes add nothing, and each probe is cut off before it does anything.
  | below_limit

// Any tally that the probes are to take is the true one.
pub spec fn Stop.is_true_of<Node: Exact>(
  self,
  unfinished: [Node],
  is_solution: fn(Node) -> Bool,
  cost: fn(Node) -> Cost,
) -> Bool {
  if self is :within_limit(tally) {
    is_tally_of(tally, unfinished, is_solution, cost)
  } else {
    true
  }
}

// Returns where the count stopped, and a survey of all that it listed down to the limit.
// `counted` has the depths that it finished, and `unfinished` the nodes that it listed at the next.
pub fn hand_over<Node>(
  counted: [Tally],
  unfinished: [Node],
  depth_limit: Size,
  is_solution: fn(Node) -> Bool,
  cost: fn(Node) -> Cost,
) -> (Stop, Survey) {
  if counted.size > depth_limit {
    return (:below_limit, Survey(counted[..depth_limit + 1], Tally.zero()))
  }

  unfinished_tally = tally_each(unfinished, is_solution, cost)
  (:within_limit(unfinished_tally), Survey(counted, unfinished_tally))
}
