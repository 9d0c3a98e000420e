fn integers(values: [Int]) -> List<Integer> { values.map(Integer.from_int) }

test "a probe dominates with more than half, and not with half" {
  zero = Integer.from_int(0)
  expect find_dominant(integers([1, 6, 1]), zero) == Dominant { probe: 1, share: 0.75 }
  expect find_dominant(integers([25, 24, 51]), zero) == Dominant { probe: 2, share: 0.51 }
  expect find_dominant(integers([25, 25, 50]), zero) is none
  expect find_dominant(integers([7]), zero) == Dominant { probe: 0, share: 1.0 }
  expect find_dominant(integers([0, 0]), zero) is none
}

test "a probe that adds little to the exact count doesn't dominate" {
  counted = Integer.from_int(100)
  expect find_dominant(integers([100, 110]), counted) is none
  expect find_dominant(integers([100, 700]), counted) == Dominant { probe: 1, share: 0.75 }
}

test "the relative error is the textbook's, at any scale" (samples: [u8]) {
  scale = Integer.from_int(7).pow(each(0, 500))
  found = relative_error(samples.map(sample => scale.mul_int(sample)))
  if samples.size < 2 or samples.all(sample => sample == 0) {
    expect found is none
    return
  }

  n = F64(samples.size)
  mean = samples.sum(sample => F64(sample)) / n
  variance = samples.sum(sample => (F64(sample) - mean).powi(2)) / (n - 1.0)
  expect found is some(error) and error.is_near((variance / n).sqrt() / mean, 1e-9)
}
