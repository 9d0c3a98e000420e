import random
import ./model { Color }
import ./odometer { Odometer, small }

test "each category keeps one of its nodes, and all of its weight" (
  offers: [(Color, u8)],
  seed: u8,
) {
  var generation = Generation<Int, Color>.new(), rng = random.new(seed)
  for node, (color, extra) in offers {
    generation.merge(color, node, Integer.from_int(1 + Int(extra)), edit rng)
  }

  for color in Color.all {
    weight = offers.filter(offer => offer.0 == color).sum(offer => 1 + Int(offer.1))
    if generation.members.get(color) is some(member) {
      expect member.weight.to_int() == weight and offers[member.node].0 == color
    } else {
      expect weight == 0
    }
  }
}

test "a node is kept in proportion to its weight" {
  var rng = random.new(1), kept = [0; 3]
  for _ in 0..5000 {
    var generation = Generation<Int, Color>.new()
    for node, weight in [3, 6, 1] {
      generation.merge(:red, node, Integer.from_int(weight), edit rng)
    }

    for _, member in generation.members { kept[member.node] += 1 }
  }

  for node, expected in [1500, 3000, 500] { expect (kept[node] - expected).abs() < 140 }
}

// With so few weights, most generations have a tie.
type LightWeight = Int where 1 <= it <= 3

// How likely each set of survivors is, with their new weights, if the categories come in this
// order.
fn survivor_odds(
  weights: [LightWeight],
  order: [Int],
  width: Positive,
) -> Map<List<(Int, Int)>, F64> {
  var dice = Odometer(), odds = Map<List<(Int, Int)>, F64>()
  loop {
    var generation = Generation<Int, Int>.new()
    for at in order {
      generation.merge(at, at, Integer.from_int(weights[at]), edit dice)
    }

    generation.narrow(width, edit dice)
    survivors = generation.members.values().map(member => (member.node, small(member.weight)))
    odds.get_or_insert(survivors.sorted(), 0.0) += dice.chance()
    if not dice.advance() { return odds }
  }
}

test "over all outcomes, the order of the categories makes no difference to a width" (
  weights: [LightWeight; 4],
  seed: u8,
) {
  var rng = random.new(seed), order = [0, 1, 2, 3]
  rng.shuffle(edit order)
  for width in 1..4 {
    odds = survivor_odds(weights, [0, 1, 2, 3], width)
    for survivors, chance in survivor_odds(weights, order, width) {
      expect odds.get(survivors) is some(other) and chance.is_near(other, 1e-9)
    }
  }
}
