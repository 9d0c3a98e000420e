test "the odds are right for numbers of any size" {
  // These put the whole on each side of an Int's limit and of a limb's.
  scale = Integer.from_int(1).shl(each(0, 60, 61, 62, 63, 64, 125, 126, 1000))
  (part, whole) = each((1, 4), (1, 5), (6, 7), (2, 3))
  var rng = random.new(1), wins = 0
  for _ in 0..4000 {
    if rng.wins(scale.mul_int(part), scale.mul_int(whole)) { wins += 1 }
  }

  // That's about four standard deviations.
  expect (wins - 4000 * part / whole).abs() < 120
}

test "a part that is the whole always wins" (seed: u32, shift: u8) {
  whole = Integer.from_int(3).shl(shift)
  var rng = random.new(seed)
  expect rng.wins(whole, whole)
}

test "each choice is picked equally often" {
  count = each(1, 2, 3, 8)
  var rng = random.new(1), picked = List.filled(count, 0)
  for _ in 0..1000 * count { picked[rng.pick(count)] += 1 }

  // That's at least four standard deviations.
  for times in picked { expect (times - 1000).abs() < 120 }
}

test "a large pick is below its count, and falls in each part of it equally often" {
  scale = Integer.from_int(1).shl(each(0, 61, 62, 63, 64, 126, 1000))
  parts = each(1, 3, 8)
  var rng = random.new(1), picked = List.filled(parts, 0)
  for _ in 0..1000 * parts {
    drawn = rng.pick_large(scale.mul_int(parts))
    part = drawn.div_rounded(scale, :floor)?.to_int() else panic("it's a few times the scale")
    picked[part] += 1
  }

  // That's at least four standard deviations.
  for times in picked { expect (times - 1000).abs() < 120 }
}
