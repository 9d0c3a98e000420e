// The accuracy that a caller asks for, and the rules for how many probes it gets.
import ./report { Report }
import ./tally { Measure }

pub type Fraction = F64 where it > 0.0

pub data Target {
  measure: Measure,

  // The largest standard error that will do, as a fraction of the measure's total.
  error: Fraction,

  // The most probes that the request may send, counting its trial's.
  allowance: Int,
}

// `is_met` says that both the trial's report and the estimate's are on target. An exact count meets
// any target, and has no trial.
pub data Outcome { is_met: Bool, trial: Report? }

// Whether the report is on target: its standard error is small enough, and no probe dominates.
pub fn Target.accepts(self, report: Report) -> Bool {
  // If any probe tallied nodes beyond the listed ones, some probe found what was asked for there.
  claim if result and report.total is not :exact(_) {
    report.probes.all(probe => probe.tally.nodes.value() <= report.listed.nodes.value())
      or any probe in report.probes {
        probe.tally.get(@measure).value() > report.listed.get(@measure).value()
      }
  }

  report.relative_error(@measure) is some(error)
    and error <= @error
    and not report.warnings.any(warning => warning.measure == @measure)
}

// A trial gets a third of the allowance at most, which leaves twice as many for the estimate.
internal fn Target.trial_limit(self) -> Int { @allowance / 3 }

// A trial that started with `first` probes may stop here: it's within a third of the allowance, and
// it's on target or twice its probes wouldn't be.
pub spec fn Target.is_finished_by(self, trial: Report, first: Int) -> Bool {
  sent = trial.probes.size
  first <= sent and 3 * sent <= @allowance and (@accepts(trial) or 6 * sent > @allowance)
}

// How many fresh probes the estimate gains. It depends on the trial alone, and not on the
// estimate's own figures, which is what keeps those right on average.
internal fn Target.gain_after(self, trial: Report) -> Int {
  if @accepts(trial) { 2 * trial.probes.size } else { @allowance - trial.probes.size }
}
