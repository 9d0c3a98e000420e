// Reports whose probes are written out by hand, for the tests of what's made of them.
import ./descent { Descent }
import ./report { Report }
import ./survey { Survey }
import ./tally { Tally }

// Only the root was counted, and each probe starts at depth 1.
pub fn report_from(root: Tally, descents: [Descent], has_cut_off_trial: Bool = false) -> Report {
  var survey = Survey([root], Tally.zero())
  if has_cut_off_trial { survey.note_cut_off_trial() }
  for descent in descents { survey.add(descent) }
  survey.report()
}

// A probe for each tally, which finds that at depth 1 and ends there.
pub fn shallow_probes(tallies: [Tally]) -> List<Descent> {
  tallies.map(tally => Descent { levels: [tally], is_cut_off: false })
}
