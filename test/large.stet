// Times large estimates of uniform trees, and checks each against its true size.
import big { Integer }
import random
import sizeup { Options, Target, no_solutions, one_category, unit_cost }

data WrongCount { name: Text }

// A node is its depth and its position among its siblings.
fn run(name: Str, branching: Size, kinds: Int, options: Options) {
  start = Clock.monotonic()
  height = options.depth_limit
  var rng = random.new(1)
  report = sizeup.estimate(
    (0, 0),
    node => List.filled_by(if node.0 < height { branching } else { 0 }, at => (node.0 + 1, at)),
    edit rng,
    category: node => node.1 % kinds,
    options: options,
  )

  // The tree has (branching^(height + 1) - 1) / (branching - 1) nodes.
  nodes = report.total_reached().nodes
  if nodes.rounded().mul_int(branching - 1).add_int(1)
      != Integer.from_int(branching).pow(height + 1) {
    fail WrongCount { name }
  }

  Console.print("{name}: {nodes} nodes in {Clock.monotonic() - start}")
}

data Node { depth: Int }

fn full_tree(node: Node) -> List<Node> {
  if node.depth < 20 { List.filled(2, Node { depth: node.depth + 1 }) } else { [] }
}

// The tree has no solutions, so the trial doubles as far as it may, and the allowance is used up.
fn run_open() {
  name = "100,000 lots of one probe, and then an allowance of 300,000"
  start = Clock.monotonic()
  var rng = random.new(1), opened = sizeup.open(Node { depth: 0 }, full_tree)
  for _ in 0..100_000 {
    opened.add_probes(1, full_tree, edit rng, no_solutions, unit_cost, one_category)
  }

  target = Target { measure: :solutions, error: 0.01, allowance: 300_000 }
  outcome = opened.reach(target, full_tree, edit rng, no_solutions, unit_cost, one_category)
  report = opened.report() else fail WrongCount { name }
  nodes = report.total_reached().nodes
  if outcome.trial?.probes.size != 64_000
      or report.probes.size != 336_000
      or nodes.rounded().to_int() != 2_097_151 {
    fail WrongCount { name }
  }

  Console.print("{name}: {nodes} nodes in {Clock.monotonic() - start}")
}

fn main() {
  run("the defaults, all the way to the depth limit", 3, 1, Options {})
  run("a budget of 10 million", 2, 1, Options { exact_budget: 10_000_000, depth_limit: 22 })
  run("10 million listed leaves", 10_000_000, 1, Options { depth_limit: 1 })
  run("100,000 probes", 3, 1, Options { probes: 100_000, depth_limit: 30 })
  run("20,000 depths", 2, 1, Options { probes: 10, depth_limit: 20_000 })
  run("100,000 children each", 100_000, 1, Options { probes: 10, depth_limit: 10 })
  run("1,000 children each, 1,000 deep", 1000, 1, Options { probes: 100 })
  run("100 categories", 100, 100, Options { probes: 100, depth_limit: 12 })
  run("1,000 categories and a width of 10", 1000, 1000, Options {
    probes: 10,
    depth_limit: 100,
    width: 10,
  })

  run("a million categories and a width of 4", 1_000_000, 1_000_000, Options {
    probes: 2,
    depth_limit: 1,
    width: 4,
  })

  run_open()
}
