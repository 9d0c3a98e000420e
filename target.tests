import ./by_hand { report_from, shallow_probes }
import ./model { tally_of }
import ./tally { Tally }

fn probed(tallies: [Tally]) -> Report { report_from(tally_of(1, 0, 0), shallow_probes(tallies)) }

fn target(measure: Measure, error: Fraction) -> Target { Target { measure, error, allowance: 3 } }

test "a standard error may equal the one that was asked for" {
  // The probes give 10, 10, 10 and 20 nodes, so the mean is 12.5 and its error is 2.5.
  report = probed([9, 9, 9, 19].map(nodes => tally_of(nodes, 0, 0)))
  expect target(:nodes, 0.2).accepts(report) and not target(:nodes, 0.1999).accepts(report)
}

test "a probe that dominates spoils only its own measure" {
  report = probed([tally_of(9, 1, 90), tally_of(9, 1, 5), tally_of(9, 1, 5)])
  expect target(:nodes, 5.0).accepts(report) and not target(:cost, 5.0).accepts(report)
}

test "a report with no standard error isn't on target" {
  expect not target(:nodes, 5.0).accepts(probed([tally_of(1, 0, 0)]))
  expect not target(:solutions, 5.0).accepts(probed([tally_of(1, 0, 0), tally_of(1, 0, 0)]))
}
