// Checks that wide probes find solutions that all lie along first children.
import random
import sizeup { Options }

data WrongCount { seed: Int }

fn children(n: Int) -> List<Int> {
  if n < 1 << 30 { [2 * n, 2 * n + 1] } else { [] }
}

// There are 262,144 of these.
fn is_solution(n: Int) -> Bool { n >= 1 << 30 and n % 4096 == 0 }

fn main() {
  for seed in 1..=8 {
    var rng = random.new(seed)
    options = Options { width: 1000, probes: 100 }
    report = sizeup.estimate(1, children, edit rng, is_solution, category: n => n, options: options)
    solutions = report.total_reached().solutions
    Console.print("seed {seed}: {solutions} solutions")

    is_close = solutions.to_float() is some(found) and 131_072.0 <= found <= 524_288.0
    if not is_close or report.probes.any(probe => probe.tally.nodes.to_int() != 2_147_483_647) {
      fail WrongCount { seed }
    }
  }
}
