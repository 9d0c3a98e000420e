import big { Integer }
import ./by_hand { report_from, shallow_probes }
import ./descent { Descent }
import ./model { tally_of }
import ./survey { exact_report }

const root: Tally = tally_of(1, 0, 5)

fn uneven(is_cut_off: Bool) -> Report {
  report_from(root, [
    Descent { levels: [tally_of(9, 0, 5)], is_cut_off: false },
    Descent { levels: [tally_of(9, 0, 5), tally_of(20, 3, 0)], is_cut_off },
  ])
}

test "an exact count says that it is one" {
  expect "{exact_report([tally_of(1, 0, 5), tally_of(1500, 2, 0)])}" == """
    Counted exactly, to the bottom at depth 1:
      nodes: 1,501
      solutions: 2
      cost: 5
    """
}

test "an estimate shows its errors and warnings" {
  expect "{uneven(false)}" == """
    Estimated from 2 probes, which reached depth 2:
      nodes: 20 (standard error 50.0%)
      solutions: 1.50 (standard error 100.0%)
      cost: 10 (standard error 0.0%)
    Warning: one probe supplies 72.5% of the nodes. Try more probes or categories.
    Warning: one probe supplies 100.0% of the solutions. Try more probes or categories.
    """
}

test "a cut-off probe is in the first line" {
  expect "{uneven(true)}".lines()[0] == "Estimated only to depth 2, with 1 of 2 probes cut off:"
}

test "a single probe has no error to show, and finding no solution doesn't rule one out" {
  found = report_from(root, shallow_probes([tally_of(9, 0, 5)]))
  expect "{found}".lines()[1..4] == ["  nodes: 10", "  solutions: 0 (none seen)", "  cost: 10"]
}

test "the table says where each depth's figures came from" {
  expect uneven(false).depth_table().lines() == [
    "depth  nodes  solutions  cost  from",
    "    0      1          0     5  exact count",
    "    1      9          0     5  2 probes",
    "    2     10       1.50     0  1 probe",
  ]
}

test "a trial's cut-off probe is in the first line too" {
  is_cut_off = each(false, true)
  descent = Descent { levels: [tally_of(9, 0, 5)], is_cut_off }
  found = report_from(root, [descent], has_cut_off_trial: true)
  own = if is_cut_off { 1 } else { 0 }
  expect "{found}".lines()[0]
    == "Estimated only to depth 1, with {own} of 1 probe cut off (a trial's probe was cut off):"
}

// The first four digits of `sum / count` are `leading`, or it's as near to that as it can be.
data Huge { leading: Leading, zeros: u8, nudge: Nudge }
type Leading = Int where 1000 <= it <= 10_000
type Nudge = Int where -1 <= it <= 1

// Writes out every digit of the amount, and rounds at the fourth.
fn slow_text(sum: Integer, count: Int) -> Text {
  digits = sum.div_rounded(Integer.from_int(count), :floor)?.decimal() else panic("it's not 0")
  first = digits[..3].to_int() else panic("they're digits")
  leading = if digits[3] >= '5' { first + 1 } else { first }
  if leading == 1000 { return "1.00e{digits.size}" }
  "{leading / 100}.{(leading % 100).zero_pad(2)}e{digits.size - 1}"
}

test "huge figures have the right digits, alone and in a table of any order" (drawn: [Huge]) {
  count = each(1, 7, 1000, Int.max_value())

  // Rounding goes wrong at a tie or next to one, so the fourth digit is always 0 or 5.
  sums = drawn.map(huge => {
    power = Integer.from_int(10).pow(10 + Int(huge.zeros))
    power.mul_int(huge.leading.round_up(5)).mul_int(count).add_int(huge.nudge)
  })

  levels = sums.map(sum => {
    Level { figures: Figures.mean(Tally { ..Tally.zero(), nodes: sum }, count), source: :counted }
  })

  lines = Report { ..uneven(false), levels }.depth_table().lines()
  for depth, sum in sums {
    expect "{levels[depth].figures.nodes}" == slow_text(sum, count)
    expect lines[1 + depth].words().list()[1] == slow_text(sum, count)
  }
}
