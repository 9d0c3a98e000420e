// This file is only here for its proofs. A generic function is proved for the types and closures
// that it's given, so this gives `estimate` a tree that can have any shape, even an endless one.
import random
import ./sizeup { Cost, Options, Report, estimate }

// A node is a position in a list of these, and one that's outside the list is a plain leaf.
pub data Entry { children: List<Int>, is_solution: Bool, cost: Cost, category: Int }

pub fn estimate_any_tree(tree: [Entry], edit rng: random.Rng, options: Options) -> Report {
  estimate(
    0,
    node => tree.get(node)?.children else [],
    edit rng,
    is_solution: node => tree.get(node)?.is_solution else false,
    cost: node => tree.get(node)?.cost else 0,
    category: node => tree.get(node)?.category else 0,
    options: options,
  )
}
