import ./by_hand { report_from, shallow_probes }
import ./model { tally_of }

test "each measure gets its own warning, which names the probe" {
  probes = shallow_probes([tally_of(10, 0, 90), tally_of(10, 4, 5), tally_of(10, 0, 5)])
  expect report_from(tally_of(1, 0, 0), probes).warnings == [
    Warning { measure: :solutions, probe: 1, share: 1.0 },
    Warning { measure: :cost, probe: 0, share: 0.9 },
  ]
}
