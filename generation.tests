import random
import ./model { Color }

test "each category keeps one of its nodes, and all of its weight" (
  offers: [(Color, u8)],
  seed: u8,
) {
  var generation = Generation<Int, Color>.new(), rng = random.new(seed)
  for node, (color, extra) in offers {
    generation.merge(color, node, Integer.from_int(1 + Int(extra)), edit rng)
  }

  for color in Color.all {
    weight = offers.filter(offer => offer.0 == color).sum(offer => 1 + Int(offer.1))
    if generation.members.get(color) is some(member) {
      expect member.weight.to_int() == weight and offers[member.node].0 == color
    } else {
      expect weight == 0
    }
  }
}

test "a node is kept in proportion to its weight" {
  var rng = random.new(1), kept = [0; 3]
  for _ in 0..5000 {
    var generation = Generation<Int, Color>.new()
    for node, weight in [3, 6, 1] {
      generation.merge(:red, node, Integer.from_int(weight), edit rng)
    }

    for _, member in generation.members { kept[member.node] += 1 }
  }

  for node, expected in [1500, 3000, 500] { expect (kept[node] - expected).abs() < 140 }
}
