// This file is only here for its proofs. A generic function is proved for the types and closures
// that it's given, so this gives `estimate` and `open` a tree of any shape, even an endless one.
import random
import ./sizeup { Cost, Options, ProbeCount, Report, Target, estimate, open }

// A node is a position in a list of these, and one that's outside the list is a plain leaf.
pub data Entry { children: List<Int>, is_solution: Bool, cost: Cost, category: Int }

pub fn estimate_any_tree(tree: [Entry], edit rng: random.Rng, options: Options) -> Report {
  estimate(
    0,
    node => tree.get(node)?.children else [],
    edit rng,
    is_solution: node => tree.get(node)?.is_solution else false,
    cost: node => tree.get(node)?.cost else 0,
    category: node => tree.get(node)?.category else 0,
    options: options,
  )
}

pub type Step = add(ProbeCount) | reach(Target)

pub fn open_any_tree(
  tree: [Entry],
  steps: [Step],
  edit rng: random.Rng,
  options: Options,
) -> Report? {
  report_after(
    steps,
    node => tree.get(node)?.children else [],
    edit rng,
    is_solution: node => tree.get(node)?.is_solution else false,
    cost: node => tree.get(node)?.cost else 0,
    category: node => tree.get(node)?.category else 0,
    options: options,
  )
}

fn report_after(
  steps: [Step],
  children: fn(Int) -> List<Int>,
  edit rng: random.Rng,
  is_solution: fn(Int) -> Bool,
  cost: fn(Int) -> Cost,
  category: fn(Int) -> Int,
  options: Options,
) -> Report? {
  // After any lots and requests, in any order, an open estimate's report keeps all of the rules.
  claim if result is some(found) {
    found.keeps_rules(0, children, is_solution, cost, options.exact_budget, options.depth_limit)
  }

  var opened = open(0, children, is_solution, cost, category, options)
  for step in steps {
    // Each call leaves the estimate true to its tree, so there can be any number of them.
    invariant opened.options == options and opened.is_of(0, children, is_solution, cost)

    match step {
      :add(count) => opened.add_probes(count, children, edit rng, is_solution, cost, category)
      :reach(target) => _ = opened.reach(target, children, edit rng, is_solution, cost, category)
    }
  }

  proof opened.reports_truly(0, children, is_solution, cost)
  opened.report()
}
