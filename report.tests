import ./descent { Descent }
import ./model { tally_of }
import ./survey { Survey, exact_report }

fn probed(descents: [Descent]) -> Report {
  var survey = Survey([tally_of(1, 0, 5)], Tally.zero())
  for descent in descents { survey.add(descent) }
  survey.report()
}

fn uneven(is_cut_off: Bool) -> Report {
  probed([
    Descent { levels: [tally_of(9, 0, 5)], is_cut_off: false },
    Descent { levels: [tally_of(9, 0, 5), tally_of(20, 3, 0)], is_cut_off },
  ])
}

test "an exact count says that it is one" {
  expect "{exact_report([tally_of(1, 0, 5), tally_of(1500, 2, 0)])}" == """
    Counted exactly, to the bottom at depth 1:
      nodes: 1,501
      solutions: 2
      cost: 5
    """
}

test "an estimate shows its errors and warnings" {
  expect "{uneven(false)}" == """
    Estimated from 2 probes, which reached depth 2:
      nodes: 20 (standard error 50.0%)
      solutions: 1.50 (standard error 100.0%)
      cost: 10 (standard error 0.0%)
    Warning: one probe supplies 72.5% of the nodes. Try more probes or categories.
    Warning: one probe supplies 100.0% of the solutions. Try more probes or categories.
    """
}

test "a cut-off probe is in the first line" {
  expect "{uneven(true)}".lines()[0] == "Estimated only to depth 2, with 1 of 2 probes cut off:"
}

test "a single probe has no error to show, and finding no solution doesn't rule one out" {
  lines = "{probed([Descent { levels: [tally_of(9, 0, 5)], is_cut_off: false }])}"
  expect lines.lines()[1..4] == ["  nodes: 10", "  solutions: 0 (none seen)", "  cost: 10"]
}

test "the table says where each depth's figures came from" {
  expect uneven(false).depth_table().lines() == [
    "depth  nodes  solutions  cost  from",
    "    0      1          0     5  exact count",
    "    1      9          0     5  2 probes",
    "    2     10       1.50     0  1 probe",
  ]
}

test "a trial's cut-off probe is in the first line too" {
  is_cut_off = each(false, true)
  var survey = Survey([tally_of(1, 0, 5)], Tally.zero())
  survey.note_cut_off_trial()
  survey.add(Descent { levels: [tally_of(9, 0, 5)], is_cut_off })
  own = if is_cut_off { 1 } else { 0 }
  expect "{survey.report()}".lines()[0]
    == "Estimated only to depth 1, with {own} of 1 probe cut off (a trial's probe was cut off):"
}
