// A count or a cost, averaged over the probes. It's kept as a fraction, so nothing is lost to
// rounding or overflow until the caller asks for a simpler form.
import big { Integer }

pub type Amount { sum: Integer, count: Int } where not sum.negative and count >= 1

// The amount is exactly `sum / count`.
pub spec fn Amount.is_mean(self, sum: Int, count: Int) -> Bool {
  @sum.value() == sum and @count == count
}

pub spec fn Amount.numerator(self) -> Int { @sum.value() }

pub spec fn Amount.is_exactly(self, n: Int) -> Bool { @is_mean(n, 1) }

internal fn Amount.mean(take sum: Integer, count: Int) -> Amount {
  require not sum.negative, count >= 1

  Amount { sum, count }
}

// Returns the nearest whole number, with a half rounded up. An exact count comes back unchanged.
pub fn Amount.rounded(self) -> Integer {
  claim -@count < 2 * (result.value() * @count - @sum.value()) <= @count

  rounded_quotient(@sum, Integer.from_int(@count))
}

// Returns the nearest float, or none if the amount is beyond a float's range of about 1.8e308.
pub fn Amount.to_float(self) -> F64? { @sum.divide_to_float(Integer.from_int(@count)) }

// A rare solution can average far less than 1, so a small amount keeps three significant digits.
pub Amount is Shown {
  fn text(self) -> Text {
    whole = @rounded()
    n = whole.to_int() else return @scientific()
    if n >= 1_000_000_000_000 { return @scientific() }

    // From 99.95 up, the nearest whole number has all three digits.
    value = @to_float() else panic("the amount is under 10^12")
    if value >= 99.95 or whole.mul_int(@count) == @sum { return n.with_commas() }

    magnitude = value.log10().floor().to_int(-19, 2) else panic("the amount is at least 1 / count")
    value.to_fixed(2 - magnitude)
  }
}

// Writes an amount of 100 or more in the form 1.23e45.
fn Amount.scientific(self) -> Text {
  dropped = @rounded().decimal().size - 3

  // This has four digits if it's rounded up to 1000.
  leading = rounded_quotient(@sum, Integer.from_int(10).pow(dropped).mul_int(@count)).decimal()
  "{leading[..1]}.{leading[1..3]}e{dropped + leading.size - 1}"
}

fn rounded_quotient(dividend: Integer, divisor: Integer) -> Integer {
  dividend.div_rounded(divisor, :half_up) else panic("the divisor is positive")
}
