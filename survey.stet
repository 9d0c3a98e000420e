// Adds up the counted depths and the probes into a report.
import ./descent { Descent }
import ./report { Figures, Level, Probe, Report, Warning, counted_sum }
import ./spread { find_dominant }
import ./tally { Measure, Tally, added, total_of }

part proofs/survey

pub type Survey {
  pub readonly counted: List<Tally>,
  counted_total: Tally,
  pub readonly listed: Tally,
  pub readonly probed: List<LevelSum> = [],
  pub readonly probes: List<Probe> = [],
  pub readonly has_cut_off_trial: Bool = false,
}
  claim every measure: Measure {
    @counted_total.get(measure).value() == added(@counted, measure)
  }

// The sum of the probes' estimates for one depth, and how many of them reached it.
pub data LevelSum { sum: Tally, reached: Size }

// `listed` is the counted depths and this much more.
pub spec fn Survey.lists(self, unfinished_tally: Tally) -> Bool {
  every measure: Measure {
    @listed.get(measure).value() == added(@counted, measure) + unfinished_tally.get(measure).value()
  }
}

// `unfinished_tally` is for the nodes that the exact count listed at its last depth.
pub fn Survey.new(counted: [Tally], unfinished_tally: Tally) -> Survey {
  require not counted.is_empty()

  claim identical(result.counted, counted) and result.probes.is_empty() and result.probed.is_empty()
  claim not result.has_cut_off_trial and result.lists(unfinished_tally)

  counted_total = total_of(counted)
  Survey { counted, counted_total, listed: counted_total.plus(unfinished_tally) }
}

// Returns a survey of the same count, with no probes and no label from a trial.
pub fn Survey.without_probes(self) -> Survey {
  Survey { counted: @counted, counted_total: @counted_total, listed: @listed }
}

pub fn Survey.add(edit self, descent: Descent) {
  claim identical(@counted, old @counted)
    and @probed.size == max(old @probed.size, descent.levels.size)
  claim @has_cut_off_trial == old @has_cut_off_trial and identical(@listed, old @listed)
  claim @probes.size == old @probes.size + 1 and identical(@probes[..old @probes.size], old @probes)
  claim @probes[old @probes.size].is_cut_off == descent.is_cut_off
  claim @probes[old @probes.size].depth == @counted.size + descent.levels.size - 1
  claim every measure: Measure {
    @probes[old @probes.size].tally.get(measure).value()
      == added(@counted, measure) + added(descent.levels, measure)
  }

  @probed.grow_to(descent.levels.size, LevelSum { sum: Tally.zero(), reached: 0 })
  for step, tally in descent.levels {
    edit level = @probed[step]
    level.sum = level.sum.plus(tally)
    level.reached += 1
  }

  @probes.push(Probe {
    tally: @counted_total.plus(total_of(descent.levels)),
    depth: @counted.size + descent.levels.size - 1,
    is_cut_off: descent.is_cut_off,
  })
}

// A trial has shown that the tree goes on below the depth limit, which no later probe can undo.
pub fn Survey.note_cut_off_trial(edit self) { @has_cut_off_trial = true }

pub fn Survey.report(self) -> Report {
  require not @probes.is_empty()

  claim identical(result.probes, @probes) and result.levels.size == @counted.size + @probed.size
  claim starts_with_counts(result.levels, @counted) and identical(result.listed, @listed)
  claim every level in result.levels[@counted.size..] { level.source is :probed(_) }
  claim result.total is not :exact(_) and result.has_cut_off_trial == @has_cut_off_trial
  claim (result.total is :cut_off(_))
    == (@has_cut_off_trial or @probes.any(probe => probe.is_cut_off))
  claim every measure: Measure {
    result.total_reached().get(measure).is_mean(result.probed_sum(measure), @probes.size)
  }

  claim result.warns_truly() by {
    prove every measure: Measure {
      counted_sum(result.levels, measure) == added(@counted, measure)
    } by {
      counts_add_up(result.levels, @counted, measure)
    }
  }

  // A probe that ended above a depth estimates 0 for it, so each mean is over all of the probes.
  probed = @probed.map(level => {
    Level { figures: Figures.mean(level.sum, @probes.size), source: :probed(level.reached) }
  })

  figures = Figures.mean(total_of(@probes.map(probe => probe.tally)), @probes.size)
  is_cut_off = @has_cut_off_trial or @probes.any(probe => probe.is_cut_off)
  Report {
    total: if is_cut_off { :cut_off(figures) } else { :estimated(figures) },
    levels: counted_levels(@counted) + probed,
    probes: @probes,
    warnings: Measure.all.filter_map(measure => @warning(measure)),
    has_cut_off_trial: @has_cut_off_trial,
    listed: @listed,
  }
}

spec fn Survey.is_dominated_by(self, probe: Probe, measure: Measure) -> Bool {
  2 * (probe.tally.get(measure).value() - added(@counted, measure))
    > @probes.sum(other => other.tally.get(measure).value())
}

fn Survey.warning(self, measure: Measure) -> Warning? {
  claim (result is not none) == @probes.any(probe => @is_dominated_by(probe, measure))
  claim if result is some(warning) {
    warning.measure == measure
      and warning.probe < @probes.size
      and @is_dominated_by(@probes[warning.probe], measure)
  }

  values = @probes.map(probe => probe.tally.get(measure))
  dominant = try find_dominant(values, @counted_total.get(measure))
  Warning { measure, probe: dominant.probe, share: dominant.share }
}

pub fn exact_report(counted: [Tally]) -> Report {
  claim result.total is :exact(_) and result.probes.is_empty() and result.warnings.is_empty()
  claim not result.has_cut_off_trial
  claim result.levels.size == counted.size and starts_with_counts(result.levels, counted)
  claim every measure: Measure {
    result.total_reached().get(measure).is_exactly(added(counted, measure))
  }

  listed = total_of(counted)
  Report {
    total: :exact(Figures.mean(listed, 1)),
    levels: counted_levels(counted),
    probes: [],
    warnings: [],
    listed,
  }
}

// The first levels have these figures, unchanged, and say that they were counted.
pub spec fn starts_with_counts(levels: [Level], counted: [Tally]) -> Bool {
  counted.size <= levels.size and every depth, tally in counted {
    levels[depth].source is :counted and every measure: Measure {
      levels[depth].figures.get(measure).is_exactly(tally.get(measure).value())
    }
  }
}

fn counted_levels(counted: [Tally]) -> List<Level> {
  claim result.size == counted.size and starts_with_counts(result, counted)

  counted.map(tally => Level { figures: Figures.mean(tally, 1), source: :counted })
}
