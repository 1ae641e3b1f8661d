// A figure can be added up in any pieces of its places and runs.
part of figures

pub proof fn places_add(
  figure: Figure,
  table: Table,
  trial: Trial,
  start: Int,
  middle: Int,
  end: Int,
  first_run: Int,
  runs: Int,
) {
  require start <= middle <= end
  claim figure.over(table, trial, start, end, first_run, runs)
    == figure.over(table, trial, start, middle, first_run, runs)
      + figure.over(table, trial, middle, end, first_run, runs)
}

pub proof fn runs_add(
  figure: Figure,
  table: Table,
  trial: Trial,
  start: Int,
  end: Int,
  first_run: Int,
  runs: Int,
  more: Int,
) {
  require runs >= 0, more >= 0
  decreases end - start
  claim figure.over(table, trial, start, end, first_run, runs + more)
    == figure.over(table, trial, start, end, first_run, runs)
      + figure.over(table, trial, start, end, first_run + runs, more)

  if start < end {
    runs_add(figure, table, trial, start, end - 1, first_run, runs, more)
    runs_add_at(figure, table, trial, end - 1, first_run, runs, more)
  }
}

pub proof fn runs_add_at(
  figure: Figure,
  table: Table,
  trial: Trial,
  place: Int,
  first_run: Int,
  runs: Int,
  more: Int,
) {
  require runs >= 0, more >= 0
  claim figure.at_place(table, trial, place, first_run, runs + more)
    == figure.at_place(table, trial, place, first_run, runs)
      + figure.at_place(table, trial, place, first_run + runs, more)

  if more > 0 {
    runs_add_at(figure, table, trial, place, first_run, runs, more - 1)
  }
}

pub proof fn nothing_to_add(
  figure: Figure,
  table: Table,
  trial: Trial,
  start: Int,
  end: Int,
  first_run: Int,
  runs: Int,
) {
  require runs == 0
    or figure.setting >= trial.samplers.size
    or (figure.kind is :crossed(i, _) and i >= trial.thresholds.size)
  decreases end - start
  claim figure.over(table, trial, start, end, first_run, runs) == 0

  if start < end {
    nothing_to_add(figure, table, trial, start, end - 1, first_run, runs)
  }
}

pub proof fn net_is_one_town(
  figure: Figure,
  table: Table,
  trial: Trial,
  start: Int,
  end: Int,
  first_run: Int,
  runs: Int,
) {
  decreases end - start
  claim if figure.kind is :net(town) {
    figure.over(table, trial, start, end, first_run, runs)
      == if start <= town < end { figure.at_place(table, trial, town, first_run, runs) } else { 0 }
  }

  if start < end and figure.kind is :net(town) {
    net_is_one_town(figure, table, trial, start, end - 1, first_run, runs)
  }
}
