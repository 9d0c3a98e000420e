import random
import ./odometer { Odometer, small }

type Weight = Int where 1 <= it <= 20
type Weights = List<Weight> where it.size <= 8

// How likely each category is to survive, and the weight that it's left with on average.
data Odds { chance: F64 = 0.0, mean: F64 = 0.0 }

fn odds_of(weights: [Int], width: Positive) -> List<Odds> {
  var dice = Odometer(), odds = List.filled(weights.size, Odds {})
  loop {
    for survivor in thin(weights.map(n => Integer.from_int(n)), width, edit dice) {
      odds[survivor.at].chance += dice.chance()
      odds[survivor.at].mean += dice.chance() * F64(small(survivor.weight))
    }

    if not dice.advance() { return odds }
  }
}

test "over all outcomes, each category keeps its weight, and the heavier are favored" (
  drawn: Weights,
) {
  weights = drawn.map(n => Int(n)).sorted().reversed()
  for width in 1..weights.size {
    odds = odds_of(weights, width)
    for at, weight in weights {
      expect odds[at].mean.is_near(F64(weight), 1e-9)
      if at > 0 { expect odds[at].chance <= odds[at - 1].chance + 1e-9 }
      if weight * width >= weights.sum() { expect odds[at].chance.is_near(1.0, 1e-9) }
    }
  }
}

test "the heavy are sure of a place, and the rest have chances in proportion to their weights" {
  // 9 is less than a quarter of the whole, but more than a third of what 80 leaves.
  odds = odds_of([80, 9, 4, 3, 2, 1, 1], 4)
  for at, elevenths in [11, 11, 8, 6, 4, 2, 2] {
    expect odds[at].chance.is_near(F64(elevenths) / 11.0, 1e-9)
  }
}

test "as many different categories as the width survive, with all of the weight" (
  drawn: [u8],
  seed: u8,
) {
  // The weights are far apart or close together, and on each side of an Int's limit.
  scale = each(0, 60, 200)
  sizes = drawn.map(n => 1 + Int(n)).sorted().reversed()
  weights = sizes.map(n => Integer.from_int(n).pow(1 + Int(seed) % 3).shl(scale))
  var rng = random.new(seed)
  for width in 1..min(weights.size, 12) {
    survivors = thin(weights, width, edit rng)
    expect survivors.size == width and Set.of(survivors.map(kept => kept.at)).size == width
    expect survivors.all(kept => kept.weight.compare(weights[kept.at]) >= 0)
    expect sum_of(survivors.map(kept => kept.weight)) == sum_of(weights)
  }
}

test "the README's example has the chances that it gives" {
  odds = odds_of([80, 8, 6, 4, 2], 3)
  for at, chance in [1.0, 0.8, 0.6, 0.4, 0.2] { expect odds[at].chance.is_near(chance, 1e-9) }
}
