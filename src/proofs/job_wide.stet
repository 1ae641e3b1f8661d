// Why the 32-bit lanes' counts of crossings add up to the family's.
part of job

spec fn by_lane(subject: Subject, figure: Figure, rows: [Row], wanted: Int, places: Int) -> [Int] {
  require 0 <= wanted <= lane_count, 0 <= places <= rows.size == subject.truths.size

  range_list(0, wanted).map(k => range_list(0, places).sum(i => {
    figure.kind.score(subject.block.trial, subject.family.start + i, subject.truths[i], rows[i][k])
  }))
}

proof fn lanes_add_up(
  subject: Subject,
  figure: Figure,
  rows: [Row],
  first: Int,
  wanted: Int,
  places: Int,
) {
  require are_rows(subject, figure.setting, rows, first, wanted), 0 <= places <= rows.size
  require figure.kind.depth(subject.block.table) == subject.family.depth
  claim by_lane(subject, figure, rows, wanted, places).sum()
    == subject.first_places_add(figure, places, first, wanted)

  if places > 0 {
    lanes_add_up(subject, figure, rows, first, wanted, places - 1)
    subjects.one_more_place(
      subject,
      figure,
      places - 1,
      first,
      first_lanes(rows[places - 1], wanted),
    )
  }
}

proof fn lane_is_scored(
  subject: Subject,
  setting: Size,
  i: Size,
  rows: [Row],
  wanted: Int,
  k: Int,
) {
  require 0 <= k < wanted <= lane_count,
    rows.size == subject.truths.size,
    i < subject.block.trial.thresholds.size
  claim by_lane(subject, Figure { setting, kind: :crossed(i, :gained) }, rows, wanted, rows.size)[k]
    == range_list(0, rows.size)
      .sum(j => Int(subject.truths[j] < subject.block.trial.thresholds[i] <= rows[j][k]))
  claim by_lane(subject, Figure { setting, kind: :crossed(i, :lost) }, rows, wanted, rows.size)[k]
    == range_list(0, rows.size)
      .sum(j => Int(rows[j][k] < subject.block.trial.thresholds[i] <= subject.truths[j]))
}
