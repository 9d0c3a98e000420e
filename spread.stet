// Judges an estimate by how its probes differ. Each function takes the probes' own estimates.
import big { Integer }

// `share` is the part of the estimate that the probe at this position supplies, up to 1.
pub data Dominant { probe: Size, share: F64 }

// Finds the probe that supplies more than half of the estimate, if there is one. `counted` is the
// part of each value that was counted exactly, which no probe gets the credit for.
pub fn find_dominant(values: [Integer], counted: Integer) -> Dominant? {
  claim (result is not none)
    == values.any(value => 2 * (value.value() - counted.value()) > values.sum(v => v.value()))
  claim if result is some(found) {
    found.probe < values.size
      and 2 * (values[found.probe].value() - counted.value()) > values.sum(v => v.value())
  }

  total = sum_of(values)
  probe = try values.find_where(value => value.sub(counted).mul_int(2).compare(total) > 0)
  share = values[probe].sub(counted).divide_to_float(total) else panic("it's a part of the total")
  Dominant { probe, share }
}

// Returns the standard error of the values' mean, as a fraction of that mean. There's none for a
// single value, or a mean of 0.
pub fn relative_error(values: [Integer]) -> F64? {
  // Everything before the division is exact, so equal values give 0 however large they are.
  total = sum_of(values)
  total_squared = total.mul(total)
  squares = sum_of(values.map(value => value.mul(value)))
  scatter = squares.mul_int(values.size).sub(total_squared)
  (try scatter.divide_to_float(total_squared.mul_int(values.size - 1))).sqrt()
}

pub fn sum_of(values: [Integer]) -> Integer {
  claim result.value() == values.sum(value => value.value())

  var sum = Integer.from_int(0)
  for value in values { sum = sum.add(value) }
  sum
}
