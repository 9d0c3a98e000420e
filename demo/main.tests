// The true figures are published, and the solutions are sequence A000170 of the OEIS.
test "8 queens are counted exactly" {
  report = size_up(8)
  expect report.total is :exact(total) and "{total.nodes} {total.solutions}" == "2,057 92"
  expect verdict(report) == "The search would take a moment."
}

test "the estimates for 12 queens are within three standard errors of the truth" {
  set_time_limit(120s)
  report = size_up(12)
  :estimated(total) = report.total else panic("it's over the budget, and shallow")
  for (measure, truth) in [(sizeup.Measure.nodes, 856_189.0), (:solutions, 14_200.0)] {
    error = report.relative_error(measure) else panic("there are many probes")
    expect error < 0.1
    expect total.get(measure).to_float() is some(found)
      and (found / truth).is_near(1.0, 3.0 * error)
  }
}

expect time_text(90.0) == "about 90 seconds"
expect time_text(3.2e9) == "about 101 years"
