// A lemma for the warnings.
part of survey

proof fn counts_add_up(levels: [Level], counted: [Tally], measure: Measure) {
  require starts_with_counts(levels, counted)
  require every level in levels[counted.size..] { level.source is :probed(_) }

  claim counted_sum(levels, measure) == added(counted, measure)

  if levels.size > 0 {
    counts_add_up(levels[..levels.size - 1], counted[..min(counted.size, levels.size - 1)], measure)
  }
}
