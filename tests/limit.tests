// What the probes do at the depth limit, as a caller sees it.
import random
import sizeup { Options, no_solutions, unit_cost }

// The endless binary tree, whose root is 1.
type Tree { listings: Int = 0 }

fn Tree.children(edit self, n: Int) -> List<Int> {
  @listings += 1
  [2 * n, 2 * n + 1]
}

test "probes list no children once the exact count has gone below the limit" {
  (exact_budget, categories, by_count, by_probes) =
    each((10_000, 200, 5000, 0), (63, 1, 32, 0), (62, 1, 31, 1000))

  var rng = random.new(each(0..3)), tree = Tree {}
  options = Options { exact_budget, depth_limit: 5 }
  var opened =
    sizeup.open(1, n => tree.children(n), category: n => n % categories, options: options)
  expect tree.listings == by_count

  opened.add_probes(
    1000,
    n => tree.children(n),
    edit rng,
    no_solutions,
    unit_cost,
    n => n % categories,
  )
  expect tree.listings - by_count == by_probes
  expect opened.report() is some(found) and "{found}" == """
    Estimated only to depth 5, with 1,000 of 1,000 probes cut off:
      nodes: 63 (standard error 0.0%)
      solutions: 0 (none seen)
      cost: 63 (standard error 0.0%)
    """
}
