// Checks that wide probes find solutions that all lie along first children.
import random
import sizeup { Options }

data WrongCount { seed: Int }

data Node { n: Int }

fn children(node: Node) -> List<Node> {
  List.filled_by(if node.n < 1 << 30 { 2 } else { 0 }, at => Node { n: 2 * node.n + at })
}

// There are 262,144 of these.
fn is_solution(node: Node) -> Bool { node.n >= 1 << 30 and node.n % 4096 == 0 }

fn main() {
  for seed in 1..=8 {
    var rng = random.new(seed)
    report = sizeup.estimate(
      Node { n: 1 },
      children,
      edit rng,
      is_solution,
      category: node => node.n,
      options: Options { width: 1000, probes: 100 },
    )
    solutions = report.total_reached().solutions
    Console.print("seed {seed}: {solutions} solutions")

    is_close = solutions.to_float() is some(found) and 131_072.0 <= found <= 524_288.0
    if not is_close or report.probes.any(probe => probe.tally.nodes.to_int() != 2_147_483_647) {
      fail WrongCount { seed }
    }
  }
}
