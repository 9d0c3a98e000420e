// A report as text: its summary, and its table of depths.
part of report

// A few lines that give the label, the totals and any warnings.
pub Report is Shown {
  fn text(self) -> Text {
    total = @total_reached()
    var lines: List<Text> = [@heading()]
    for measure in Measure.all {
      lines.push("  {measure.name}: {total.get(measure)}{@error_note(measure)}")
    }

    for warning in @warnings { lines.push("Warning: {warning}") }
    lines.join("\n")
  }
}

fn Report.heading(self) -> Text {
  probes = @probes.size.with_noun("probe", "probes")
  depth = @levels.size - 1
  match @total {
    :exact(_) => "Counted exactly, to the bottom at depth {depth}:"
    :estimated(_) => "Estimated from {probes}, which reached depth {depth}:"
    :cut_off(_) => {
      cut_off = @cut_off_count().with_commas()
      trial = if @has_cut_off_trial { " (a trial's probe was cut off)" } else { "" }
      "Estimated only to depth {depth}, with {cut_off} of {probes} cut off{trial}:"
    }
  }
}

fn Report.error_note(self, measure: Measure) -> Text {
  match @accuracy(measure) {
    :standard_error(error) => " (standard error {percent(error)})"
    :none_seen => " (none seen)"
    :none_seen_by_probes => " (none seen by probes)"
    :exact | :single_probe => ""
  }
}

pub Warning is Shown {
  fn text(self) -> Text {
    "one probe supplies {percent(@share)} of the {@measure.name}. Try more probes or categories."
  }
}

fn percent(fraction: F64) -> Text { "{(100.0 * fraction).to_fixed(1)}%" }

// Returns a table with a line for each depth.
pub fn Report.depth_table(self) -> Text {
  var rows: List<List<Text>> = [["depth", "nodes", "solutions", "cost", "from"]]
  var powers = PowersOfTen()
  for depth, Level { figures, source } in @levels {
    origin: Text = match source {
      :counted => "exact count"
      :probed(count) => count.with_noun("probe", "probes")
    }

    rows.push([
      "{depth}",
      figures.nodes.text_with(edit powers),
      figures.solutions.text_with(edit powers),
      figures.cost.text_with(edit powers),
      origin,
    ])
  }

  unicode.format_table(rows, [:right, :right, :right, :right])
}
