// The kinds of random choice that a probe makes. They're a trait so that a test can go through
// every outcome, and work out the exact average of a probe.
import big { Integer, Nat }
import random
import ./positive { Positive }

pub trait Dice {
  // Returns a number from 0 to `count - 1`, each equally likely.
  pick(edit self, count: Positive) -> Int

  // The same, for a count of 1 or more that may be too large for an Int.
  pick_large(edit self, count: Integer) -> Integer

  // Returns true with a probability of exactly `part / whole`, where 0 < part <= whole.
  wins(edit self, part: Integer, whole: Integer) -> Bool
}

pub random.Rng is Dice {
  fn pick(edit self, count: Positive) -> Int { @below(count) }

  fn pick_large(edit self, count: Integer) -> Integer {
    Integer.from_sign_and_magnitude(false, draw_below(edit self, count.magnitude))
  }

  fn wins(edit self, part: Integer, whole: Integer) -> Bool {
    if part.to_int() is some(small_part) and whole.to_int() is some(small_whole) {
      return @below(small_whole) < small_part
    }

    draw_below(edit self, whole.magnitude).compare(part.magnitude) < 0
  }
}

// Puts the items in a random order, with each order equally likely.
pub fn shuffle<T>(edit items: [T], edit dice: any Dice) {
  claim is_permutation(items, old items)

  for at in 1..items.size { items.swap(at, dice.pick(at + 1)) }
}

// Draws as many bits as the limit has until they're below it, which at least half of the draws are.
fn draw_below(edit rng: random.Rng, limit: Nat) -> Nat {
  require not limit.is_zero()

  loop {
    limbs = List.filled_by(limit.limbs.size, _ => rng.next())
    drawn = Nat.from_limbs(limbs).low_bits(limit.bit_length())
    if drawn.compare(limit) < 0 { return drawn }
  }
}
