// Judges each setting against the board's targets, and recommends one.
import ./board { Limit, Target }
import ./noise { Scale }
import ./setting { Setting, privacy_loss }
import ./summary { Mean, Summary }

// A *strain* is a figure divided by its limit, in millionths. This one is exactly at the limit.
pub const full_strain = 1_000_000

// A target's worst figure under one setting.
pub data Score { figure: Mean, strain: Int }

pub data Outcome { setting: Setting, summary: Summary, scores: List<Score> } where scores.size > 0

pub fn Outcome.new(take setting: Setting, take summary: Summary, targets: [Target]) -> Outcome {
  scores = targets.map(target => {
    figures = summary.figures(target.measure)
    worst_of(figures.map(figure => Score { figure, strain: strain(figure, target.limit) }))
  })

  Outcome { setting, summary, scores }
}

// Rounds up, so that the smallest miss is still a miss.
fn strain(figure: Mean, limit: Limit) -> Int {
  require figure.sum >= 0
  claim (result <= full_strain) == (figure.sum * 1000 <= figure.count * limit.units)

  allowed = figure.count * limit.units
  Int((figure.sum * 1000 * full_strain + allowed - 1) / allowed)
}

fn worst_of(scores: [Score]) -> Score {
  require scores.size > 0
  claim scores.has(result) and every score in scores { score.strain <= result.strain }

  scores.max_by(score => score.strain) else panic("there is a score")
}

pub fn Score.is_met(self) -> Bool { @strain <= full_strain }

pub fn Outcome.worst_strain(self) -> Int { worst_of(@scores).strain }

pub fn is_allowed(setting: Setting, minimum: Scale) -> Bool { setting.noise >= minimum }

// Returns the position of the allowed setting whose worst target is least strained. A tie goes to
// the one with more noise, and then to the first.
pub fn recommend(outcomes: [Outcome], minimum: Scale) -> Size? {
  claim (result is none) == every outcome in outcomes { outcome.setting.noise < minimum }
  claim if result is some(best) {
    best < outcomes.size and outcomes[best].setting.noise >= minimum
  }

  claim if result is some(best) {
    every other in outcomes {
      if other.setting.noise >= minimum { outcomes[best].worst_strain() <= other.worst_strain() }
    }
  }

  // Whatever a setting calls its noise, residents lose no more privacy than the board accepts.
  claim if result is some(best) {
    every unit: Size {
      privacy_loss(outcomes[best].setting.scales, unit) * minimum.units <= unit
    }
  }

  // The board is never told to miss a target when an allowed setting meets them all.
  claim if result is some(best) {
    every other in outcomes {
      if other.setting.noise >= minimum and other.scores.all(score => score.is_met()) {
        outcomes[best].scores.all(score => score.is_met())
      }
    }
  }

  var best: Size? = none
  for i, outcome in outcomes {
    if not is_allowed(outcome.setting, minimum) { continue }
    if best is some(leader) and not outcome.beats(outcomes[leader]) { continue }
    best = i
  }

  best
}

fn Outcome.beats(self, other: Outcome) -> Bool {
  (mine, theirs) = (@worst_strain(), other.worst_strain())
  mine < theirs or (mine == theirs and @setting.noise > other.setting.noise)
}
