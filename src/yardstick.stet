// Holds each version, with those before it, to the precision of as many unimproved ones.
//
// Where even counts can't be had, the nearest thing to them may leave out the very alternatives
// that tell two features apart. So balance alone can make a design far worse than chance does.

import random { Rng }
import ./blind_spots { BlindSpots }
import ./catching_up { Goal }
import ./checked
import ./comparisons { Pair }
import ./coverage
import ./design { Version }
import ./draft { Draft }
import ./forecast { Forecast }
import ./precision { Model }
import ./rules
import ./safeguard { max_error_ratio }
import ./shortages
import ./study { Setting, Study }

// What a version gives up, in this order, while the design's largest variance is over `ratio` times
// the unimproved versions'. An error is a variance's square root, so those are errors about 5% and
// 18% above theirs. To give up variety is to allow a repeated or dull question.
table Sacrifice | ratio: F64 | allows_blemishes: Bool {
  balance       | 1.1        | false
  variety       | 1.4        | true
}

// Each is made before the design is as far behind as the safeguard allows.
claim every sacrifice: Sacrifice { 1.0 < sacrifice.ratio < max_error_ratio * max_error_ratio }

// The trace of information that lets a forecast work, whatever is confounded.
const prior = 1e-6

// The versions that are finished, and the blind spots that they leave.
pub data Progress { versions: List<Version>, spots: BlindSpots }

// For the versions so far.
type Forecasts { unimproved: Forecast, drawn: Forecast }

pub type Yardstick {
  pub readonly model: read Model,
  // One for each version that will be drawn.
  pub readonly unimproved: [Version],
  unknowns: List<Setting>,
  // What the unimproved versions so far leave unmeasured.
  unimproved_spots: BlindSpots,
  // Thousands of levels make these slow, so they're only kept while there's something to judge.
  forecasts: Forecasts? = none,
}
  claim design.are_all_fair(@model.study, @unimproved)
  claim @unimproved_spots.features == @model.study.features
  claim every setting in @unknowns { study.is_setting_of(@model.study.features, setting) }
  claim if @forecasts is some(forecasts) { are_for(forecasts, @model.study) }

pub fn Yardstick.new(model: read Model, unimproved: [Version]) -> Yardstick {
  proved require design.are_all_fair(model.study, unimproved)
  claim result.model.study == model.study and result.unimproved == unimproved

  unknowns = coverage.all_but_baselines(allowed_levels(model.study))
  Yardstick { model, unimproved, unknowns, unimproved_spots: BlindSpots.new(model.study.features) }
}

// Changes the draft if the design has fallen behind, and has to be called for each version in turn.
// `draft_spots` has the blind spots that are left after the draft, and is kept up to date.
pub fn Yardstick.enforce(
  edit self,
  edit draft: Draft,
  edit draft_spots: BlindSpots,
  done: Progress,
  edit rng: Rng,
) {
  proved require draft.is_settled() and draft.study == @model.study
  proved require design.are_all_fair(draft.study, done.versions)
  proved require done.spots.features == draft.study.features
    and draft_spots.features == draft.study.features
  proved require done.versions.size < @unimproved.size and catching_up.can_lend(@unimproved, draft)
  claim draft.is_settled() and draft_spots.features == draft.study.features
  claim @model.study == old @model.study and @unimproved == old @unimproved
  claim draft.study == old draft.study
  claim draft.question_count == old draft.question_count
    and draft.question_size == old draft.question_size

  at = done.versions.size
  @unimproved_spots = @unimproved_spots.after(@unimproved[at])
  previous = @forecasts.take()
  if not @can_judge(draft, draft_spots, version_count: at + 1) { return }

  // If rounding spoils a forecast, this version is left as it is, and the next gets fresh ones.
  var forecasts = @forecasts_after(done.versions, draft.questions, previous) else return
  largest = forecasts.unimproved.variances.max() else 0.0
  for sacrifice in Sacrifice.all {
    goal = Goal {
      ceiling: sacrifice.ratio * largest,
      allows_blemishes: sacrifice.allows_blemishes,
      worths: @model.worths,
      lenders: @unimproved[..at + 1],
      earlier_spots: done.spots,
      max_spots: draft_spots.count(),
    }

    catching_up.catch_up(edit draft, edit forecasts.drawn, goal, edit rng)
  }

  draft_spots = done.spots.after(draft.questions)
  @forecasts = forecasts
}

// There's no comparing errors while the questions are too few to measure everything, or with
// unimproved ones that measure less. The draft is the last of this many versions.
fn Yardstick.can_judge(self, draft: Draft, draft_spots: BlindSpots, version_count: Int) -> Bool {
  questions = checked.multiply(version_count, draft.question_count)
  differences = checked.multiply(questions, draft.question_size - 1)
  differences >= @unknowns.size and @unimproved_spots.count() <= draft_spots.count()
}

// The forecasts for the finished versions and the latest, and for as many unimproved ones. It's
// much quicker to build on the `previous` ones, which are for a version fewer.
fn Yardstick.forecasts_after(
  self,
  finished: [Version],
  latest: Version,
  previous: Forecasts?,
) -> Forecasts? {
  proved require design.are_all_fair(@model.study, finished)
    and rules.are_fair(@model.study, latest)
  proved require finished.size < @unimproved.size
  proved require if previous is some(before) { are_for(before, @model.study) }
  claim if result is some(forecasts) { are_for(forecasts, @model.study) }

  at = finished.size
  watched = @measured_pairs()
  if previous is some(before) {
    return Forecasts {
      unimproved: try before.unimproved.extended(@model.worths, @unimproved[at], watched),
      drawn: try before.drawn.extended(@model.worths, latest, watched),
    }
  }

  Forecasts {
    unimproved: try Forecast.new(@model, @unimproved[..at + 1], @unknowns, watched, prior),
    drawn: try Forecast.new(@model, finished + [latest], @unknowns, watched, prior),
  }
}

// The comparisons that the unimproved versions so far measure.
fn Yardstick.measured_pairs(self) -> List<Pair> {
  claim every pair in result { comparisons.is_pair_of(@model.study.features, pair) }

  features = @model.study.features
  peers = List.filled_by(features.size, at => {
    @unimproved_spots.first_peers(at, features[at].levels.size)
  })

  prove study.is_level_table(peers, features)
  @model.pairs.filter(pair => peers[pair.feature][pair.earlier] == peers[pair.feature][pair.later])
}

// For each feature, the levels that aren't forbidden by themselves.
fn allowed_levels(study: Study) -> List<List<Int>> {
  claim coverage.are_levels_of(study.features, result)

  List.filled_by(study.features.size, feature => {
    List
      .filled_by(study.features[feature].levels.size, level => level)
      .filter(level => not shortages.is_forbidden_alone(study, feature, level))
  })
}

// For claims.

spec fn are_for(forecasts: Forecasts, study: Study) -> Bool {
  forecasts.unimproved.features == study.features and forecasts.drawn.features == study.features
}
