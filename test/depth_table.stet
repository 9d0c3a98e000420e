// Checks that a table of 50,000 depths takes no longer than its estimate.
import random
import sizeup { Options }

data WrongTable {}
data SlowTable {}

data Node { depth: Int }

fn two_children(node: Node) -> List<Node> { List.filled(2, Node { depth: node.depth + 1 }) }

fn main() {
  start = Clock.monotonic()
  var rng = random.new(1)
  options = Options { probes: 2, depth_limit: 50_000 }
  report = sizeup.estimate(Node { depth: 0 }, two_children, edit rng, options: options)
  estimated = Clock.monotonic()
  lines = report.depth_table().lines()
  (estimate_time, table_time) = (estimated - start, Clock.monotonic() - estimated)
  Console.print("the estimate took {estimate_time}, and its table {table_time}")

  if lines.size != 50_002
      or lines[20_001].words().list()[..2] != ["20000", "3.98e6020"]
      or lines[50_001].words().list()[..2] != ["50000", "3.16e15051"] {
    fail WrongTable {}
  }

  if table_time > estimate_time { fail SlowTable {} }
}
