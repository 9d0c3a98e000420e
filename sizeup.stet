// Estimates the size and cost of a search tree that's too large to explore. It counts the top of
// the tree exactly, and sends random probes down the rest.
//
//     var rng = random.new(1)
//     report = sizeup.estimate(empty_board, next_boards, edit rng, is_solution: is_full)

pub module

import random
import ./amount
import ./descent { Start }
import ./report
import ./survey { Survey, exact_report }
import ./tally { Facts }
import ./top { count_top, tally_each }
import ./truth {
  branches_uniformly, covers, covers_seen, fits, is_tally_of, nodes_above, row_at, sees_all,
}

pub type Amount = amount.Amount
pub type Cost = tally.Cost
pub type Figures = report.Figures
pub type Level = report.Level
pub type Measure = tally.Measure
pub type Probe = report.Probe
pub type Report = report.Report
pub type Source = report.Source
pub type Tally = tally.Tally
pub type Total = report.Total
pub type Warning = report.Warning

pub type Positive = Int where it >= 1

pub data Options {
  // A tree of up to this many nodes is counted exactly, however deep it is.
  exact_budget: Positive = 10_000,

  // How many probes are sent down a larger tree.
  probes: Positive = 1000,

  // The deepest depth that's estimated, where the root's is 0. It ends a probe of an endless tree.
  depth_limit: Size = 1000,
}

// Estimates the nodes, solutions and cost of the tree under `root`, in all and at each depth.
//
// At each depth, a probe keeps one node for each `category`. Any categories give estimates that are
// right on average, and they're steadiest when nodes of a category have subtrees of similar size.
// A probe's work grows with the number of categories at a depth, so keep to tens or hundreds.
//
// If `children` fails, this stops and passes the failure on, which is also a way to cancel it.
pub fn estimate<Node: Owned + Copy, Category: Key + Owned + Copy, E>(
  root: Node,
  children: fn(Node) -> List<Node> fails E,
  edit rng: random.Rng,
  is_solution: fn(Node) -> Bool = no_solutions,
  cost: fn(Node) -> Cost = unit_cost,
  category: fn(Node) -> Category = one_category,
  options: Options = Options {},
) -> Report fails E {
  // A tree that fits the budget is labeled exact, and no other is.
  claim if succeeds {
    (result.total is :exact(_)) == fits(root, children, options.exact_budget)
  }

  // An exact report goes to the bottom of the tree, and its totals are true.
  claim if succeeds and result.total is :exact(total) {
    depths = result.levels.size
    row_at(root, children, depths - 1).size > 0
      and row_at(root, children, depths).size == 0
      and total.are_those_of(nodes_above(root, children, depths), is_solution, cost)
      and result.levels.all(level => level.source is :counted)
      and result.probes.is_empty()
      and result.warnings.is_empty()
  }

  // In any report, a level that says that it was counted is true.
  claim if succeeds {
    every depth, level in result.levels {
      if level.source is :counted {
        level.figures.are_those_of(row_at(root, children, depth), is_solution, cost)
      }
    }
  }

  // The top is counted as far down as the budget and the depth limit allow.
  claim if succeeds {
    every depth in 0..=options.depth_limit {
      if row_at(root, children, depth).size > 0
          and nodes_above(root, children, depth + 1).size <= options.exact_budget {
        depth < result.levels.size and result.levels[depth].source is :counted
      }
    }
  }

  // With uniform branching, every probe is right.
  claim if succeeds and branches_uniformly(root, children, options.depth_limit) {
    every probe in result.probes {
      probe.is_true(root, children, is_solution, cost, options.depth_limit)
    }
  }

  // One probe that was cut off is enough to change the label.
  claim if succeeds {
    (result.total is :cut_off(_)) == result.probes.any(probe => probe.is_cut_off)
  }

  // A probe is cut off only at the limit, where the tree goes on. Any other has come to a leaf.
  claim if succeeds {
    every probe in result.probes { probe.ends_truly(root, children, options.depth_limit) }
  }

  // An estimate has all of its probes, and nothing from below the depth limit.
  claim if succeeds and result.total is not :exact(_) {
    result.probes.size == options.probes and result.levels.size <= options.depth_limit + 1
  }

  // Its total is the plain mean of its probes' totals, and it warns of any probe that dominates.
  claim if succeeds and result.total is not :exact(_) {
    every measure: Measure {
      result.total_reached().get(measure).is_mean(result.probed_sum(measure), options.probes)
    }
  }

  claim if succeeds { result.warns_truly() }

  // No probe gives fewer nodes, fewer solutions or less cost than the exact count saw.
  claim if succeeds {
    every probe in result.probes {
      covers_seen(
        probe.tally, root, children, is_solution, cost, options.exact_budget, options.depth_limit,
      )
    }
  }

  // If it saw every node down to the limit, every probe is right.
  claim if succeeds and sees_all(root, children, options.exact_budget, options.depth_limit) {
    covered = nodes_above(root, children, options.depth_limit + 1)
    every probe in result.probes { is_tally_of(probe.tally, covered, is_solution, cost) }
  }

  exact_budget = options.exact_budget
  depth_limit = options.depth_limit
  var top = count_top(root, exact_budget, children, node => {
    Facts { is_solution: is_solution(node), cost: cost(node) }
  })

  frontier = top.frontier.take() else return exact_report(top.levels)

  // Nodes below the limit add nothing, so the caller isn't asked about them.
  listed_tally = if top.levels.size <= depth_limit {
    tally_each(frontier.listed, node => Facts { is_solution: is_solution(node), cost: cost(node) })
  } else {
    Tally.zero()
  }

  start = Start(frontier, listed_tally, top.levels.size, category)

  prove start.is_in(root, children)

  // The count goes on past the depth limit, in case the whole tree fits. This one didn't.
  var results = Survey(top.levels.first_items(depth_limit + 1))
  for _ in 0..options.probes {
    invariant results.counted.size == min(top.levels.size, depth_limit + 1)
    invariant every probe in results.probes { probe.ends_truly(root, children, depth_limit) }

    invariant every probe in results.probes {
      covers_seen(probe.tally, root, children, is_solution, cost, exact_budget, depth_limit)
    }

    invariant if sees_all(root, children, exact_budget, depth_limit) {
      every probe in results.probes {
        is_tally_of(probe.tally, nodes_above(root, children, depth_limit + 1), is_solution, cost)
      }
    }

    invariant if branches_uniformly(root, children, depth_limit) {
      every probe in results.probes {
        probe.is_true(root, children, is_solution, cost, depth_limit)
      }
    }

    descent = start.descend(
      proof_only(root),
      depth_limit,
      children,
      node => Facts { is_solution: is_solution(node), cost: cost(node) },
      category,
      edit rng,
    )

    results.add(descent)
    spec latest = results.probes[results.probes.size - 1]
    prove latest.ends_truly(root, children, depth_limit)
    prove if branches_uniformly(root, children, depth_limit) {
      latest.is_true(root, children, is_solution, cost, depth_limit)
    }

    proof start.frontier.bounds_seen(
      root, children, is_solution, cost, top.levels.size, exact_budget, depth_limit, latest.tally,
    )

    prove if sees_all(root, children, exact_budget, depth_limit) {
      is_tally_of(latest.tally, nodes_above(root, children, depth_limit + 1), is_solution, cost)
    } by {
      if top.levels.size <= depth_limit {
        start.frontier.leaves_nothing(root, children, top.levels.size, exact_budget, depth_limit)
      }
    }
  }

  results.report()
}

// The defaults for `estimate`.
pub fn no_solutions<Node>(_node: Node) -> Bool { false }
pub fn unit_cost<Node>(_node: Node) -> Cost { 1 }
pub fn one_category<Node>(_node: Node) -> Int { 0 }
