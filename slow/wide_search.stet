// Checks that wide probes come close to the 5.69e22 nodes of the README's search, whichever way
// round it lists its children. It can take over a minute, so build it and run it by hand.
import random
import sizeup { Options }

data TooFewClose { is_reversed: Bool }

// `path` has a bit for each number up to `last`, which says whether it was taken.
data Choice { last: Int, sum: Int, path: i128 }

fn next_choices(choice: Choice, is_reversed: Bool) -> List<Choice> {
  last = choice.last + 1
  is_leaf = last > 100 or choice.sum + last > 1000
  List.filled_by(if is_leaf { 0 } else { 2 }, at => {
    taken = if is_reversed { 1 - at } else { at }
    Choice { last, sum: choice.sum + taken * last, path: 2 * choice.path + taken }
  })
}

fn is_close(seed: Int, is_reversed: Bool) -> Bool {
  var rng = random.new(seed)
  report = sizeup.estimate(
    Choice { last: 0, sum: 0, path: 0 },
    choice => next_choices(choice, is_reversed),
    edit rng,
    category: choice => choice.path,
    options: Options { width: 256, probes: 200 },
  )

  nodes = report.total_reached().nodes
  Console.print("seed {seed}{if is_reversed { ", reversed" } else { "" }}: {nodes} nodes")
  nodes.to_float() is some(found) and 2.8e22 <= found <= 1.14e23
}

fn main() {
  for is_reversed in [false, true] {
    if [1, 2, 3, 4, 5, 6, 7, 8].count(seed => is_close(seed, is_reversed)) < 6 {
      fail TooFewClose { is_reversed }
    }
  }
}
