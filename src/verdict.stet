// Judges each setting against the board's targets, and recommends one.
part proofs/verdict

import ./board { Limit, Measure, Target }
import ./noise { Scale }
import ./setting { Setting, privacy_loss }
import ./summary { Mean, Summary }

// A *strain* is a figure divided by its limit, in millionths. This one is exactly at the limit.
pub const full_strain = 1_000_000

// A target's worst figure under one setting.
pub data Score { figure: Mean, strain: Int }

pub data Outcome { setting: Setting, summary: Summary, scores: List<Score> } where scores.size > 0

// Every figure that the target limits is within this many millionths of its limit, either way.
pub spec fn is_within(summary: Summary, target: Target, strain: Int) -> Bool {
  match target.measure {
    :average_error(depth) => depth < summary.average_errors.size
      and fits(summary.average_errors[depth], target.limit, strain)
    :town_bias => every band in summary.bands { fits(band.bias, target.limit, strain) }
    :wrong_side => every each in summary.crossings { fits(each.percent, target.limit, strain) }
  }
}

pub spec fn fits(figure: Mean, limit: Limit, strain: Int) -> Bool {
  max(figure.sum, -figure.sum) * 1000 * full_strain <= figure.count * limit.units * strain
}

// It's the size of the largest of the measure's figures, either way. No limit comes into it.
pub spec fn is_worst(figure: Mean, summary: Summary, measure: Measure) -> Bool {
  all: [Mean] = match measure {
    :average_error(depth) => if summary.average_errors.get(depth) is some(each) {
      [each]
    } else {
      []
    }
    :town_bias => summary.bands.map(band => band.bias)
    :wrong_side => summary.crossings.map(each => each.percent)
  }

  (any each in all {
    max(each.sum, -each.sum) == figure.sum and each.count == figure.count
  })
    and every each in all {
      max(each.sum, -each.sum) * figure.count <= figure.sum * each.count
    }
}

// Each target has its worst figure, and its strain is the least that all of its figures are within.
pub spec fn Outcome.is_scored(self, targets: [Target]) -> Bool {
  @scores.size == targets.size and every i in 0..targets.size {
    is_worst(@scores[i].figure, @summary, targets[i].measure)
      and is_within(@summary, targets[i], @scores[i].strain)
      and not is_within(@summary, targets[i], @scores[i].strain - 1)
  }
}

pub fn Outcome.new(take setting: Setting, take summary: Summary, targets: [Target]) -> Outcome {
  claim identical(result.setting, old setting) and identical(result.summary, old summary)
  claim result.is_scored(targets)

  scores = targets.map(target => score_of(summary, target))
  Outcome { setting, summary, scores }
}

fn score_of(summary: Summary, target: Target) -> Score {
  claim is_worst(result.figure, summary, target.measure)
  claim is_within(summary, target, result.strain)
    and not is_within(summary, target, result.strain - 1)
  claim result.is_met() == is_within(summary, target, full_strain)
  claim fits(result.figure, target.limit, result.strain)
    and not fits(result.figure, target.limit, result.strain - 1)

  figures = summary.figures(target.measure)
  figure = largest(figures)
  prove every each in figures {
    every bound: Int {
      if fits(figure, target.limit, bound) { fits(each, target.limit, bound) }
    }
  } by {
    smaller_fits(each, figure, target.limit, bound)
  }

  Score { figure, strain: strain(figure, target.limit) }
}

fn largest(figures: [Mean]) -> Mean {
  require figures.size > 0, every each in figures { each.sum >= 0 }
  claim figures.has(result)
    and every each in figures { each.sum * result.count <= result.sum * each.count }

  var most = figures[0]
  for figure in figures {
    if figure.sum * most.count > most.sum * figure.count { most = figure }
  }

  most
}

// Rounds up, so that the smallest miss is still a miss.
fn strain(figure: Mean, limit: Limit) -> Int {
  require figure.sum >= 0
  claim (result <= full_strain) == (figure.sum * 1000 <= figure.count * limit.units)
  claim result >= 0 and every bound: Int { fits(figure, limit, bound) == (bound >= result) }

  allowed = figure.count * limit.units
  Int((figure.sum * 1000 * full_strain + allowed - 1) / allowed)
}

pub fn Score.is_met(self) -> Bool { @strain <= full_strain }

pub spec fn meets_all(outcome: Outcome) -> Bool {
  every score in outcome.scores { score.strain <= full_strain }
}

pub fn Outcome.meets_targets(self) -> Bool {
  claim result == meets_all(self)

  @scores.all(score => score.is_met())
}

pub fn Outcome.worst_strain(self) -> Int {
  claim (any score in @scores { score.strain == result })
    and every score in @scores { score.strain <= result }

  @scores.map(score => score.strain).max() else panic("there is a score")
}

// Settings and divisions are both ranked by these, which go from the worst down.
pub fn Outcome.strains(self) -> List<Int> {
  claim result.size == @scores.size and result[0] == @worst_strain()
  claim is_permutation(result, @scores.map(score => score.strain))
    and every i in 1..result.size { result[i - 1] >= result[i] }

  @scores.map(score => score.strain).sorted().reversed()
}

pub fn is_allowed(setting: Setting, minimum: Scale) -> Bool { setting.noise >= minimum }

// It scores as well as the other on every target, and better on one.
spec fn Outcome.outdoes(self, other: Outcome) -> Bool {
  @scores.size == other.scores.size
    and (every i in 0..@scores.size { @scores[i].strain <= other.scores[i].strain })
    and any i in 0..@scores.size { @scores[i].strain < other.scores[i].strain }
}

// Rules 3 and 4, and how a tie is settled.
pub spec fn is_best(outcomes: [Outcome], minimum: Scale, best: Int) -> Bool {
  0 <= best < outcomes.size
    and outcomes[best].setting.noise >= minimum
    and every i, other in outcomes {
      (least, theirs) = (outcomes[best].strains(), other.strains())
      (noise, their_noise) = (outcomes[best].setting.noise, other.setting.noise)
      their_noise < minimum
        or least < theirs
        or (least == theirs and (noise > their_noise or (noise == their_noise and best <= i)))
    }
}

// Returns the position of the allowed setting whose worst target is least strained. A tie goes to
// the least second-worst, and so on, then to the one with more noise, and then to the first.
pub fn recommend(outcomes: [Outcome], minimum: Scale) -> Size? {
  claim (result is none) == every outcome in outcomes { outcome.setting.noise < minimum }
  claim if result is some(best) {
    best < outcomes.size and outcomes[best].setting.noise >= minimum
  }

  claim if result is some(best) {
    every other in outcomes {
      if other.setting.noise >= minimum { outcomes[best].worst_strain() <= other.worst_strain() }
    }
  }

  claim if result is some(best) { is_best(outcomes, minimum, best) }

  // Whatever a setting calls its noise, residents lose no more privacy than the board accepts.
  claim if result is some(best) {
    every unit: Size {
      privacy_loss(outcomes[best].setting.scales, unit) * minimum.units <= unit
    }
  }

  // The board is never told to miss a target when an allowed setting meets them all.
  claim if result is some(best) {
    every other in outcomes {
      if other.setting.noise >= minimum and other.scores.all(score => score.is_met()) {
        outcomes[best].scores.all(score => score.is_met())
      }
    }
  }

  // Nor is it told to give up accuracy on one target for nothing on the others.
  claim if result is some(best) {
    every other in outcomes {
      if other.setting.noise >= minimum { not other.outdoes(outcomes[best]) }
    }
  }

  var best: Size? = none
  for i, outcome in outcomes {
    invariant if best is some(leader) {
      is_best(outcomes[..i], minimum, leader)
    } else {
      every other in outcomes[..i] { other.setting.noise < minimum }
    }

    if not is_allowed(outcome.setting, minimum) { continue }
    if best is some(leader) and not outcome.beats(outcomes[leader]) { continue }
    best = i
  }

  if best is some(winner) {
    prove every other in outcomes {
      if other.outdoes(outcomes[winner]) { other.strains() < outcomes[winner].strains() }
    } by {
      outdoing_ranks_first(other, outcomes[winner])
    }
  }

  best
}

fn Outcome.beats(self, other: Outcome) -> Bool {
  (mine, theirs) = (@strains(), other.strains())
  mine < theirs or (mine == theirs and @setting.noise > other.setting.noise)
}
