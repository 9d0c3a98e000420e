import big { Integer }
import random
import ./handover { hand_over }
import ./model { Color, Model, Sprout, color_widths }
import ./odometer { Odometer, small }
import ./prober { Prober }
import ./sizeup { Figures }
import ./top { count_top }

// There's none for a tree that fits the budget.
fn prober_of(model: Model, options: Options) -> Prober<Int, Color>? {
  top = count_top(
    0,
    options.exact_budget,
    node => model.children(node),
    node => model.is_solution(node),
    node => model.cost(node),
  )

  frontier = try top.frontier
  (stop, _) = hand_over(
    top.levels,
    frontier.unfinished,
    options.depth_limit,
    node => model.is_solution(node),
    node => model.cost(node),
  )

  Prober(0, Start(frontier, top.levels.size, node => model.sprouts[node].color), stop, options)
}

fn probe(model: Model, prober: Prober<Int, Color>, edit dice: any Dice) -> Descent {
  prober.probe(
    node => model.children(node),
    node => model.is_solution(node),
    node => model.cost(node),
    node => model.sprouts[node].color,
    edit dice,
  )
}

// The outcomes double with each node, so the trees have ten.
test "over all its possible outcomes, a probe averages the truth" (sprouts: [Sprout; 9]) {
  model = Model(sprouts)
  width = each(color_widths)
  for exact_budget in 1..model.size() {
    prober =
      prober_of(model, Options { exact_budget, width }) else panic("the tree is over the budget")
    var dice = Odometer(), means = List.filled(model.height() + 1, [0.0; 3])
    loop {
      descent = probe(model, prober, edit dice)
      chance = dice.chance()
      for step, level in descent.levels {
        for i, n in columns(level) { means[prober.start.depth + step][i] += chance * F64(n) }
      }

      if not dice.advance() { break }
    }

    for depth in prober.start.depth..=model.height() {
      for i, truth in columns(model.tally(model.nodes_at(depth))) {
        expect (means[depth][i] - F64(truth)).abs() < 1e-9
      }
    }
  }
}

test "any set of equally heavy categories is as likely as another to go on together" {
  // The leaves 1 to 5 were listed, or left unopened, or are the children of node 0.
  leaves: List<Int> = [1, 2, 3, 4, 5]
  frontier = each(
    Frontier { unfinished: leaves, unopened: [] },
    Frontier { unfinished: [-1], unopened: leaves },
    Frontier { unfinished: [0], unopened: [] },
  )

  (width, sets) = each((1, 5), (2, 10), (3, 10), (4, 5))
  start = Start(frontier, 1, node => node)
  var dice = Odometer(), odds = Map<List<Int>, F64>()
  loop {
    var opened = List<Int>()
    _ = start.descend(
      proof_only(0),
      Tally.zero(),
      Options { width },
      node => {
        if node > 0 { opened.push(node) }
        if node == 0 { leaves } else { [] }
      },
      is_solution: _ => false,
      cost: _ => 1,
      category: node => node,
      edit dice,
    )

    odds.get_or_insert(opened.sorted(), 0.0) += dice.chance()
    if not dice.advance() { break }
  }

  expect odds.size == sets
  for _, chance in odds { expect chance.is_near(1.0 / F64(sets), 1e-9) }
}

fn columns(tally: Tally) -> [Int; 3] {
  [small(tally.nodes), small(tally.solutions), small(tally.cost)]
}

test "a limit only shortens a probe, and it's cut off if so" (sprouts: [Sprout], seed: u8) {
  model = Model(sprouts)
  exact_budget = 1 + Int(seed) % model.size()
  options = Options { exact_budget, depth_limit: model.height(), width: each(color_widths) }
  prober = prober_of(model, options) else return
  var rng = random.new(seed)
  whole = probe(model, prober, edit rng)
  expect not whole.is_cut_off

  for limit in 0..model.height() {
    limited =
      prober_of(model, Options { ..options, depth_limit: limit }) else panic("it's the same count")
    rng = random.new(seed)
    short = probe(model, limited, edit rng)
    expect short.levels == whole.levels.first_items(max(0, limit + 1 - prober.start.depth))
    expect short.is_cut_off == (short.levels.size < whole.levels.size)
  }
}

// `estimate` takes a real Rng, so the odometer can't drive it. This carries the test of the average
// over to it, by showing that it sends those same probes and reports their plain mean.
test "an estimate is the mean of those probes" (sprouts: [Sprout], seed: u8, limit: u8) {
  model = Model(sprouts)
  width = each(color_widths)
  exact_budget = 1 + Int(seed) % model.size()
  options = Options { exact_budget, probes: 4, depth_limit: limit, width }
  prober = prober_of(model, options) else return
  var rng = random.new(seed)
  descents = List.filled_by(4, _ => probe(model, prober, edit rng))
  counted =
    List.filled_by(min(prober.start.depth, Int(limit) + 1), d => model.tally(model.nodes_at(d)))
  paths = descents.map(descent => counted + descent.levels)

  found = model.estimate(options, seed)
  for at, path in paths {
    expect columns(found.probes[at].tally) == column_sums(path)
    expect found.probes[at].depth == path.size - 1
    expect found.probes[at].is_cut_off == descents[at].is_cut_off
  }

  expect times_four(found.total_reached()) == column_sums(paths.flat_map(path => path))
  expect found.levels.size == paths.map(path => path.size).max()
  for depth, level in found.levels {
    expect times_four(level.figures) == column_sums(paths.filter_map(path => path.get(depth)))
  }
}

fn column_sums(tallies: [Tally]) -> [Int; 3] {
  var sums = [0; 3]
  for tally in tallies {
    for i, n in columns(tally) { sums[i] += n }
  }

  sums
}

// A float holds a small number of quarters exactly.
fn times_four(figures: Figures) -> [Int; 3] {
  var quarters = [0; 3]
  for i, amount in [figures.nodes, figures.solutions, figures.cost] {
    mean = amount.to_float() else panic("it's small")
    quarters[i] = (4.0 * mean).to_int() else panic("it's small")
  }

  quarters
}

// Real dice that count the draws by weight, each of which takes as long as the weights are large.
type CountingDice { rng: random.Rng, weighings: Int = 0 }

CountingDice is Dice {
  fn pick(edit self, count: Positive) -> Int { @rng.pick(count) }
  fn pick_large(edit self, count: Integer) -> Integer { @rng.pick_large(count) }

  fn wins(edit self, part: Integer, whole: Integer) -> Bool {
    @weighings += 1
    @rng.wins(part, whole)
  }
}

fn colors_among(model: Model, nodes: [Int]) -> Int {
  Set.of(nodes.map(node => model.sprouts[node].color)).size
}

test "a probe weighs each category of a family once at most" (sprouts: [Sprout], seed: u8) {
  model = Model(sprouts)
  options = Options { exact_budget: 1 + Int(seed) % model.size(), depth_limit: model.height() }
  prober = prober_of(model, options) else return
  var dice = CountingDice { rng: random.new(seed) }, allowed = prober.start.unfinished.size
  _ = prober.probe(
    node => {
      family = model.children(node)
      allowed += colors_among(model, family)
      family
    },
    node => model.is_solution(node),
    node => model.cost(node),
    node => model.sprouts[node].color,
    edit dice,
  )

  expect dice.weighings <= allowed
}
