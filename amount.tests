fn mean(sum: Int, count: Int) -> Amount { Amount.mean(Integer.from_int(sum), count) }

test "an amount is shown with at least three significant digits" {
  (sum, count, text) = each(
    (0, 1000, "0"),
    (1, 1000, "0.00100"),
    (1, 3, "0.333"),
    (7, 2, "3.50"),
    (92_000, 1000, "92"),
    (92_049, 1000, "92.0"),
    (199, 2, "99.5"),
    (399, 4, "99.8"),
    (99_949, 1000, "99.9"),
    (99_950, 1000, "100"),
    (99_999, 1000, "100"),
    (2_469_135, 2, "1,234,568"),
    (999_999_999_999, 1, "999,999,999,999"),
    (1_999_999_999_999, 2, "1.00e12"),
    (1_000_000_000_000, 1, "1.00e12"),
    (2_469_999_999_999, 2, "1.23e12"),
    (1_235_000_000_000, 1, "1.24e12"),
    (9_995_000_000_000, 1, "1.00e13"),
    (1, Int.max_value(), "0.000000000000000000108"),
  )

  expect "{mean(sum, count)}" == text
}

// Rounding goes wrong at a tie or next to one, so this tries all of them, from 0.1 to 10^14.
test "what's printed is right to three significant digits" {
  (zeros, nudge) = (each(0..=14), each(-1..=1))
  for leading in 1000..10_000 by 5 {
    sum = leading * 10.pow(zeros) + nudge
    text = "{mean(sum, 10_000)}"
    printed = text.replace(",", "").to_float() else panic("it's a number")
    printed_sum = (printed * 10_000.0).round().to_int() else panic("it fits, as the sum does")
    third_digit = 10.pow("{sum}".size - 3)
    expect 2 * (printed_sum - sum).abs() <= third_digit
  }
}

test "an amount beyond any float keeps all its digits" {
  huge = Integer.from_int(3).pow(1000)
  amount = Amount.mean(huge.mul_int(7), 7)
  expect amount.rounded() == huge and amount.to_float() is none
  expect "{amount}" == "1.32e477"
}

test "the simpler forms agree with plain arithmetic" (sum: u32, extra: u16) {
  count = 1 + Int(extra)
  amount = mean(sum, count)
  expect amount.rounded().to_int() == (2 * Int(sum) + count) / (2 * count)
  expect amount.to_float() == F64(sum) / F64(count)
  expect ("{amount}" == "0") == (sum == 0)
}
