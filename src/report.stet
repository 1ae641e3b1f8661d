// Lays out the report. Each of its tables has a column for each setting.
import unicode { Align }
import ./board { Board, Measure }
import ./noise { Thousandths }
import ./places { Table }
import ./printed { as_printed }
import ./search { Findings }
import ./simulation { Results, Simulation }
import ./summary { Band, Mean }
import ./trial { Runs }
import ./verdict { Outcome, is_allowed, recommend }

pub type Study {
  table: read Table,
  pub readonly board: read Board,
  seed: Int,
  runs: Runs,
  most_inflated: List<Size>,
  pub readonly outcomes: List<Outcome>,
} where outcomes.size > 0
  // The outcomes are those of the board's settings, in order, and are scored by its targets.
  claim @outcomes.size == @board.settings.size and every i, outcome in @outcomes {
    identical(outcome.setting, @board.settings[i]) and outcome.is_scored(@board.targets)
  }

pub fn Study.new(simulation: Simulation) -> Study {
  claim identical(result.board, simulation.board)
  claim any Simulation.run(asked, settings) returned results {
    identical(asked, simulation)
      and identical(settings, simulation.board.settings)
      and identical(result.outcomes, results.outcomes)
  }

  Simulation { table, board, seed, runs, .. } = simulation
  Results { outcomes, most_inflated } = simulation.run(board.settings)
  Study { table, board, seed, runs, most_inflated, outcomes }
}

type Cells = List<Text>

pub fn Study.report(self, findings: Findings?) -> Text {
  claim result.ends_with(@recommendation())

  var sections: List<Text> = [@introduction()]
  if findings is some(found) { sections.push(@search_section(found)) }
  sections.push(@noise_section())
  sections.push(@bias_section())
  if not @most_inflated.is_empty() { sections.push(@towns_section()) }
  if not @board.thresholds.is_empty() { sections.push(@thresholds_section()) }
  sections.push(@targets_section())
  "{sections.join("\n")}\n{@recommendation()}"
}

fn Study.introduction(self) -> Text {
  people = Int(@table.levels[0].counts[0]).with_commas()
  towns = @table.towns().counts.size.with_commas()
  runs = Int(@runs).with_commas()
  facts = "Population: {people}. Towns: {towns}. Runs of each setting: {runs}. Seed: {@seed}."
  "WHAT PRIVACY NOISE COSTS\n{facts}\n"
}

fn Study.search_section(self, findings: Findings) -> Text {
  (count, runs) = (findings.search.count.with_commas(), Int(findings.search.runs).with_commas())
  var shares = List<Text>()
  for depth, share in findings.shares {
    if share > 0 {
      shares.push("{as_printed(@table.levels[depth].name)} {share}")
    }
  }

  reach = if findings.meets_targets {
    "they meet every target up to a noise of {in_full(findings.noisiest?.noise else findings.found.noise)}"
  } else {
    "no division meets every target"
  }

  """
    SEARCH
    Divisions: {count}. Runs of each: {runs}. Seed: {findings.search.seed}.
    Shares found: {shares.join(", ")}.
    On these runs {reach}.

    """
}

fn Study.noise_section(self) -> Text {
  var rows: List<Cells> = [@row([""], outcome => outcome.setting.name)]
  for depth, level in @table.levels {
    rows.push(@row([level.name], outcome => {
      if outcome.setting.scales[depth] is some(scale) { in_full(scale) } else { "exact" }
    }))
  }

  rows.push(@row(["overall"], outcome => in_full(outcome.setting.noise)))
  rows.push(@row(["at least {in_full(@board.minimum_noise)}?"], outcome => {
    if is_allowed(outcome.setting, @board.minimum_noise) { "yes" } else { "NO" }
  }))

  section("NOISE, in people", rows) + @unprotected_towns()
}

// A town that's alone at any exact level is alone at the lowest, so only that one is counted.
fn Study.unprotected_towns(self) -> Text {
  count = @table.places_of_one_town(@board.exact.lowest() else return "")
  if count == 0 { return "" }
  reason = "Each is the only town in a place that's published exactly."
  "Towns with no protection: {count.with_commas()}. {reason}\n"
}

fn Study.bias_section(self) -> Text {
  var rows: List<Cells> = [@row(["true size", "towns"], outcome => outcome.setting.name)]
  for i, band in @outcomes[0].summary.bands {
    labels: Cells = [band_name(band), band.towns.with_commas()]
    rows.push(@row(labels, outcome => signed(outcome.summary.bands[i].bias)))
  }

  section("BIAS BY TOWN SIZE, in people that the repair adds to the average town", rows)
}

fn Study.towns_section(self) -> Text {
  truths = @table.towns().counts[..]
  var rows: List<Cells> = [@row(["town", "true size"], outcome => outcome.setting.name)]
  for rank, town in @most_inflated {
    labels: Cells = [
      @table.path(@table.town_depth(), town).join(" / "),
      Int(truths[town]).with_commas(),
    ]
    rows.push(@row(labels, outcome => signed(outcome.summary.town_biases[rank])))
  }

  section("MOST INFLATED TOWNS, in people added", rows)
}

fn Study.thresholds_section(self) -> Text {
  var rows: List<Cells> = [@row([""], outcome => outcome.setting.name)]
  for i, threshold in @board.thresholds {
    rows.push(["funded from {Int(threshold).with_commas()}"])
    rows.push(@row(["  wrongly funded"], outcome => fixed(outcome.summary.crossings[i].gained)))
    rows.push(@row(["  wrongly refused"], outcome => fixed(outcome.summary.crossings[i].lost)))
    rows.push(@row(["  % of all towns"], outcome => fixed(outcome.summary.crossings[i].percent)))
  }

  section("FUNDING THRESHOLDS WRONGLY CROSSED, in towns per run", rows)
}

fn Study.targets_section(self) -> Text {
  var rows: List<Cells> = [@row(["", "at most"], outcome => outcome.setting.name)]
  for i, target in @board.targets {
    rows.push(@row([@measure_name(target.measure), in_full(target.limit)], outcome => {
      score = outcome.scores[i]
      "{if score.is_met() { "" } else { "* " }}{fixed(score.figure)}"
    }))
  }

  rows.push(@row(["worst, as % of its target", ""], outcome => {
    outcome.worst_strain().ceil_div(verdict.full_strain / 100).with_commas()
  }))

  section("ACCURACY TARGETS, where * is a miss", rows)
}

fn Study.recommendation(self) -> Text {
  // The name is that of the best allowed setting, if there is one, and the next line says truly
  // whether it meets every target.
  claim if every setting in @board.settings { setting.noise < @board.minimum_noise } {
    result.starts_with("NO SETTING IS RECOMMENDED\n")
  } else {
    any best in 0..@outcomes.size {
      verdict.is_best(@outcomes, @board.minimum_noise, best)
        and result.starts_with(
          "RECOMMENDED: {as_printed(@board.settings[best].name)}\n{opening_words(@outcomes[best])}"
        )
    }
  }

  headline = if recommend(@outcomes, @board.minimum_noise) is some(best) {
    "RECOMMENDED: {as_printed(@outcomes[best].setting.name)}\n{@misses(@outcomes[best])}\n"
  } else {
    "NO SETTING IS RECOMMENDED\n"
  }

  "{headline}{@ruled_out()}"
}

fn Study.ruled_out(self) -> Text {
  minimum = in_full(@board.minimum_noise)
  var lines = ""
  for outcome in @outcomes {
    if not is_allowed(outcome.setting, @board.minimum_noise) {
      lines.add(
        "Ruled out: {as_printed(outcome.setting.name)} has less noise than the minimum of {minimum}.\n"
      )
    }
  }

  lines
}

spec fn opening_words(outcome: Outcome) -> Str {
  if verdict.meets_all(outcome) {
    "It meets every target."
  } else {
    "No allowed setting meets every target."
  }
}

fn Study.misses(self, outcome: Outcome) -> Text {
  claim result.starts_with(opening_words(outcome))

  if outcome.meets_targets() { return "It meets every target." }
  var missed = List<Text>()
  for i, target in @board.targets {
    if not outcome.scores[i].is_met() { missed.push(@measure_name(target.measure)) }
  }

  names = as_printed(missed.join("; "))
  "No allowed setting meets every target. This one comes closest, and misses: {names}."
}

fn Study.measure_name(self, measure: Measure) -> Text {
  match measure {
    :average_error(depth) => "average error, {@table.levels[depth].name}"
    :town_bias => "bias, worst town size"
    :wrong_side => "% wrong, worst threshold"
  }
}

fn Study.row(self, labels: [Text], cell: fn(Outcome) -> Text) -> Cells {
  var cells = copy labels
  for outcome in @outcomes { cells.push(cell(outcome)) }
  cells
}

fn section(title: Str, rows: [Cells]) -> Text {
  alignments = List.filled_by(rows[0].size, i => if i == 0 { Align.left } else { Align.right })
  "{title}\n{unicode.format_table(rows, alignments)}"
}

fn band_name(band: Band) -> Text {
  low = band.low.with_commas()
  high = band.high else return "{low} and up"
  if high == band.low { low } else { "{low} to {high.with_commas()}" }
}

fn in_full(number: Thousandths) -> Text { number.text().without_trailing_zeros() }

fn fixed(mean: Mean) -> Text { mean.value().to_fixed(2) }

fn signed(mean: Mean) -> Text {
  size = mean.value().abs().to_fixed(2)
  if size == "0.00" { size } else if mean.sum > 0 { "+{size}" } else { "-{size}" }
}
