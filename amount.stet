// A count or a cost, averaged over the probes. It's kept as a fraction, so nothing is lost to
// rounding or overflow until the caller asks for a simpler form.
import big { Integer }

pub type Amount { sum: Integer, count: Int } where not sum.negative and count >= 1

// The amount is exactly `sum / count`.
pub spec fn Amount.is_mean(self, sum: Int, count: Int) -> Bool {
  @sum.value() == sum and @count == count
}

pub spec fn Amount.numerator(self) -> Int { @sum.value() }

pub spec fn Amount.is_exactly(self, n: Int) -> Bool { @is_mean(n, 1) }

internal fn Amount.mean(take sum: Integer, count: Int) -> Amount {
  require not sum.negative, count >= 1

  Amount { sum, count }
}

// Returns the nearest whole number, with a half rounded up. An exact count comes back unchanged.
pub fn Amount.rounded(self) -> Integer {
  claim -@count < 2 * (result.value() * @count - @sum.value()) <= @count

  @sum.div_rounded(Integer.from_int(@count), :half_up) else panic("the count is positive")
}

// Returns the nearest float, or none if the amount is beyond a float's range of about 1.8e308.
pub fn Amount.to_float(self) -> F64? { @sum.divide_to_float(Integer.from_int(@count)) }

pub Amount is Shown {
  fn text(self) -> Text {
    var powers = PowersOfTen()
    @text_with(edit powers)
  }
}

// A rare solution can average far less than 1, so a small amount keeps three significant digits.
internal fn Amount.text_with(self, edit powers: PowersOfTen) -> Text {
  // Such an amount is far over 10^12, and rounding it would take as long as writing it.
  if @sum.magnitude.bit_length() > 128 { return @scientific(edit powers) }

  whole = @rounded()
  n = whole.to_int() else return @scientific(edit powers)
  if n >= 1_000_000_000_000 { return @scientific(edit powers) }

  // From 99.95 up, the nearest whole number has all three digits.
  value = @to_float() else panic("the amount is under 10^12")
  if value >= 99.95 or whole.mul_int(@count) == @sum { return n.with_commas() }

  magnitude = value.log10().floor().to_int(-19, 2) else panic("the amount is at least 1 / count")
  value.to_fixed(2 - magnitude)
}

// Writes an amount of 1,000 or more in the form 1.23e45.
fn Amount.scientific(self, edit powers: PowersOfTen) -> Text {
  // Writing out digits takes time in proportion to their square, so nearly all are dropped first. A
  // bit is worth over 0.30102 digits and the count has at most 19, so this keeps four or more.
  dropped = max(0, @sum.magnitude.bit_length() * 30_102 / 100_000 - 24)
  kept = floor_quotient(powers.drop_digits(@sum, dropped), Integer.from_int(@count)).decimal()
  first_four = kept[..4].to_int() else panic("they're digits")

  // This has four digits if it's rounded up to 1000.
  leading = "{(first_four + 5) / 10}"
  "{leading[..1]}.{leading[1..3]}e{dropped + kept.size + leading.size - 4}"
}

// The most zeros that a power of ten can have in an Int.
const stride = 18

// `known[i]` is 10^(stride * i). A huge power takes far longer to work out than to divide by, so
// amounts that are printed together should share these.
internal type PowersOfTen { known: List<Integer> }

internal fn PowersOfTen.new() -> PowersOfTen { PowersOfTen { known: [Integer.from_int(1)] } }

// Returns `n` without its last `count` digits.
fn PowersOfTen.drop_digits(edit self, n: Integer, count: Size) -> Integer {
  at = count / stride
  while @known.size <= at { @known.push(@known[@known.size - 1].mul_int(10.pow(stride))) }
  floor_quotient(floor_quotient(n, @known[at]), Integer.from_int(10.pow(count % stride)))
}

fn floor_quotient(dividend: Integer, divisor: Integer) -> Integer {
  dividend.div_rounded(divisor, :floor) else panic("the divisor is positive")
}
