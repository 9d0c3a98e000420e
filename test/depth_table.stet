// Checks that the table of a very deep estimate takes no longer than the estimate did.
import random
import sizeup { Cost, Options, Report }

data WrongTable { name: Text }
data SlowTable { name: Text }

// An endless tree. With a chain, the root's first child starts one, whose nodes cost 10^15 each,
// and the other nodes at odd depths cost nothing.
data Shape { branching: Size, cost: Cost = 1, has_chain: Bool = false }
data Node { depth: Int, is_in_chain: Bool }

fn Shape.children(self, node: Node) -> List<Node> {
  List.filled_by(if node.is_in_chain { 1 } else { @branching }, at => Node {
    depth: node.depth + 1,
    is_in_chain: node.is_in_chain or (@has_chain and node.depth == 0 and at == 0),
  })
}

fn Shape.cost_of(self, node: Node) -> Cost {
  if node.is_in_chain { return 1_000_000_000_000_000 }
  if @has_chain and node.depth % 2 == 1 { 0 } else { @cost }
}

// Takes the best of three, since other scripts may hold up any one of them.
fn timed_table(report: Report) -> (Text, Duration) {
  var text = "", times = List<Duration>()
  for _ in 0..3 {
    start = Clock.monotonic()
    text = report.depth_table()
    times.push(Clock.monotonic() - start)
  }

  (text, times.min() else panic("there are three"))
}

// Each of the `samples` is a line's depth, nodes, solutions and cost.
fn run(name: Str, shape: Shape, depth_limit: Size, samples: [Text]) {
  start = Clock.monotonic()
  var rng = random.new(1)
  report = sizeup.estimate(
    Node { depth: 0, is_in_chain: false },
    node => shape.children(node),
    edit rng,
    cost: node => shape.cost_of(node),
    category: node => node.is_in_chain,
    options: Options { probes: 2, depth_limit },
  )

  estimate_time = Clock.monotonic() - start
  (text, table_time) = timed_table(report)
  lines = text.lines()
  Console.print("{name}: the estimate took {estimate_time}, and its table {table_time}")

  figures = lines.map(line => line.words().list()[..4].join(" "))
  if lines.size != depth_limit + 2 or not samples.all(sample => figures.has(sample)) {
    fail WrongTable { name }
  }

  if table_time > estimate_time { fail SlowTable { name } }
}

fn main() {
  run("two children each", Shape { branching: 2 }, 50_000, [
    "20000 3.98e6020 0 3.98e6020",
    "50000 3.16e15051 0 3.16e15051",
  ])

  run("a tie to round at every depth", Shape { branching: 10, cost: 1235 }, 15_000, [
    "15000 1.00e15000 0 1.24e15003",
  ])

  run("100 children each", Shape { branching: 100 }, 10_000, ["10000 1.00e20000 0 1.00e20000"])
  run("a cost that leaps up and down", Shape { branching: 10, has_chain: true }, 15_000, [
    "14999 9.00e14998 0 1.00e15",
    "15000 9.00e14999 0 9.00e14999",
  ])
}
