// What the probes do at the depth limit, as a caller sees it.
import random
import sizeup { Options, Target, no_solutions, unit_cost }
import /model { Model, Sprout, color_widths }
import ./trees { Lister, endless_binary_tree }

test "probes list no children once the exact count has gone below the limit" {
  (exact_budget, categories, by_count, by_probes) =
    each((10_000, 200, 5000, 0), (63, 1, 32, 0), (62, 1, 31, 1000))

  var rng = random.new(each(0..3)), lister = Lister { tree: endless_binary_tree }
  options = Options { exact_budget, depth_limit: 5 }
  var opened =
    sizeup.open(1, n => lister.children(n), category: n => n % categories, options: options)
  expect lister.listings.size == by_count

  opened.add_probes(
    1000,
    n => lister.children(n),
    edit rng,
    no_solutions,
    unit_cost,
    n => n % categories,
  )
  expect lister.listings.size - by_count == by_probes
  expect opened.report() is some(found) and "{found}" == """
    Estimated only to depth 5, with 1,000 of 1,000 probes cut off:
      nodes: 63 (standard error 0.0%)
      solutions: 0 (none seen)
      cost: 63 (standard error 0.0%)
    """
}

test "once the count has gone below the limit, a request calls nothing and draws no number" {
  seed = each(0..3)
  var rng = random.new(seed), untouched = random.new(seed)
  var opened = sizeup.open(1, endless_binary_tree, options: Options { depth_limit: 5 })
  outcome = opened.reach(
    Target { measure: :nodes, error: 0.01, allowance: 3000 },
    _ => panic("it listed children"),
    edit rng,
    is_solution: _ => panic("it asked about a solution"),
    cost: _ => panic("it asked about a cost"),
    category: _ => panic("it asked about a category"),
  )

  expect outcome.is_met and rng.next() == untouched.next()
  expect opened.report() is some(found)
    and "{found}".lines()[..2] == [
      "Estimated only to depth 5, with 2,000 of 2,000 probes cut off (a trial's probe was cut off):",
      "  nodes: 63 (standard error 0.0%)",
    ]
}

test "no probe lists children below the limit, or at all if the count went there" (
  sprouts: [Sprout],
  pick: u8,
  seed: u8,
) {
  model = Model(sprouts)
  width = each(color_widths)
  for depth_limit in 0..=model.height() {
    options = Options { exact_budget: 1 + Int(pick) % model.size(), probes: 2, depth_limit, width }
    var rng = random.new(seed), listed = List<Int>(), probed = List<Int>()
    var opened = sizeup.open(
      0,
      node => {
        listed.append(model.children(node))
        model.children(node)
      },
      category: node => model.sprouts[node].color,
      options: options,
    )

    // A request sends both a trial's probes and the estimate's.
    _ = opened.reach(
      Target { measure: :nodes, error: 0.1, allowance: 6 },
      node => {
        probed.push(node)
        model.children(node)
      },
      edit rng,
      no_solutions,
      unit_cost,
      category: node => model.sprouts[node].color,
    )

    expect probed.all(node => model.depths[node] <= depth_limit)
    if listed.any(node => model.depths[node] > depth_limit) { expect probed.is_empty() }
  }
}

test "the largest limit cuts nothing off" {
  var rng = random.new(each(0..3))
  options = Options { exact_budget: 1, depth_limit: 1 << 56 }
  found = sizeup.estimate(0, n => if n == 0 { [1] } else { [] }, edit rng, options: options)
  expect found.total is :estimated(total) and "{total.nodes}" == "2"
  expect found.cut_off_count() == 0
}
