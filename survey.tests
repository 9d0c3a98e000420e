import ./model { tally_of }

test "each measure gets its own warning, which names the probe" {
  var survey = Survey([tally_of(1, 0, 0)], Tally.zero())
  for tally in [tally_of(10, 0, 90), tally_of(10, 4, 5), tally_of(10, 0, 5)] {
    survey.add(Descent { levels: [tally], is_cut_off: false })
  }

  expect survey.report().warnings == [
    Warning { measure: :solutions, probe: 1, share: 1.0 },
    Warning { measure: :cost, probe: 0, share: 0.9 },
  ]
}
