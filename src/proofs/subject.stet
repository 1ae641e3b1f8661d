// How what a family adds to a figure is made up of its places and runs.
part of subject

pub proof fn one_more_place(
  subject: Subject,
  figure: Figure,
  place: Int,
  first: Int,
  counts: [Int],
) {
  require 0 <= place < subject.truths.size, subject.are_counts(counts, figure.setting, place, first)
  require figure.kind.depth(subject.block.table) == subject.family.depth
  claim figure.at_place(
    subject.block.table,
    subject.block.trial,
    subject.family.start + place,
    subject.block.first_run + first,
    counts.size,
  )
    == counts.sum(
      count => figure.kind.score(
        subject.block.trial,
        subject.family.start + place,
        subject.truths[place],
        count,
      )
    )
  claim subject.first_places_add(figure, place + 1, first, counts.size)
    == subject.first_places_add(figure, place, first, counts.size) + counts.sum(
      count => figure.kind.score(
        subject.block.trial,
        subject.family.start + place,
        subject.truths[place],
        count,
      )
    )
}

// A net is just one town's, and nothing is crossed past the last threshold.
pub proof fn what_is_left_out(subject: Subject, figure: Figure, first: Int, runs: Int) {
  claim if figure.kind is :net(town) {
    subject.adds(figure, first, runs)
      == if subject.is_towns and subject.family.start <= town < subject.family.end {
        figure.at_place(
          subject.block.table,
          subject.block.trial,
          town,
          subject.block.first_run + first,
          runs,
        )
      } else {
        0
      }
  }

  claim if runs == 0
      or (figure.kind is :crossed(i, _) and i >= subject.block.trial.thresholds.size) {
    subject.adds(figure, first, runs) == 0
  }

  (table, trial, family) = (subject.block.table, subject.block.trial, subject.family)
  figures.net_is_one_town(
    figure,
    table,
    trial,
    family.start,
    family.end,
    subject.block.first_run + first,
    runs,
  )
  if runs == 0 or (figure.kind is :crossed(i, _) and i >= trial.thresholds.size) {
    figures.nothing_to_add(
      figure,
      table,
      trial,
      family.start,
      family.end,
      subject.block.first_run + first,
      runs,
    )
  }
}

pub proof fn runs_add(subject: Subject, figure: Figure, first: Int, runs: Int, more: Int) {
  require runs >= 0, more >= 0
  claim subject.adds(figure, first, runs + more)
    == subject.adds(figure, first, runs) + subject.adds(figure, first + runs, more)

  (block, family) = (subject.block, subject.family)
  figures.runs_add(
    figure,
    block.table,
    block.trial,
    family.start,
    family.end,
    block.first_run + first,
    runs,
    more,
  )
}
