// Holds each version, with those before it, to the precision of as many unimproved ones.
//
// Where even counts can't be had, the nearest thing to them may leave out the very alternatives
// that tell two features apart. So balance alone can make a design far worse than chance does.

import random { Rng }
import ./blind_spots { BlindSpots }
import ./catching_up { Goal }
import ./checked
import ./comparisons { Pair }
import ./coverage
import ./design { Version }
import ./draft { Draft }
import ./forecast { Forecast }
import ./guesses
import ./outlook
import ./precision { Model }
import ./shortages
import ./study { Setting, Study }

// How many times the unimproved versions' largest variance it takes for balance to give way, and
// then for a question to be repeated or dull.
const balance_ratio = 1.1
const blemish_ratio = 1.4

// The trace of information that lets a forecast work, whatever is confounded.
const prior = 1e-6

// For the versions so far.
type Forecasts { unimproved: Forecast, drawn: Forecast }

pub type Yardstick {
  pub readonly model: read Model,
  unknowns: List<Setting>,
  // What the unimproved versions so far leave unmeasured.
  spots: BlindSpots,
  // Thousands of levels make these slow, so they're only kept while there's something to judge.
  forecasts: Forecasts? = none,
}
  claim @spots.features == @model.study.features
  claim every setting in @unknowns { study.is_setting_of(@model.study.features, setting) }
  claim if @forecasts is some(forecasts) { are_for(forecasts, @model.study) }

pub fn Yardstick.new(model: read Model) -> Yardstick {
  claim result.model.study == model.study

  unknowns = coverage.all_but_baselines(allowed_levels(model.study))
  Yardstick { model, unknowns, spots: BlindSpots.new(model.study.features) }
}

// Changes the draft if the design has fallen behind, and has to be called for each version in turn.
// The draft comes after the `drawn` versions, which leave the `earlier` blind spots, and it leaves
// `spots`. There's one `unimproved` version for each of them, and a last one for the draft.
pub fn Yardstick.enforce(
  edit self,
  edit draft: Draft,
  drawn: [Version],
  earlier: BlindSpots,
  edit spots: BlindSpots,
  unimproved: [Version],
  edit rng: Rng,
) {
  proved require draft.is_settled() and draft.study == @model.study
  proved require design.are_all_fair(draft.study, drawn)
  proved require earlier.features == draft.study.features and spots.features == earlier.features
  proved require unimproved.size > 0 and catching_up.can_lend(unimproved, draft)
  claim draft.is_settled() and spots.features == earlier.features
  claim @model.study == old @model.study and draft.study == old draft.study
  claim draft.question_count == old draft.question_count
    and draft.question_size == old draft.question_size

  latest = unimproved[unimproved.size - 1]
  @spots = @spots.after(latest)
  previous = @forecasts.take()

  // There's no comparing errors while the questions are too few to measure everything, or with
  // questions that measure less.
  questions = checked.multiply(unimproved.size, draft.question_count)
  differences = checked.multiply(questions, draft.question_size - 1)
  if differences < @unknowns.size or @spots.count() > spots.count() { return }

  watched = @measured_pairs()
  var forecasts = if previous is some(before) {
    Forecasts {
      unimproved: before.unimproved.extended(@model.worths, latest, watched) else return,
      drawn: before.drawn.extended(@model.worths, draft.questions, watched) else return,
    }
  } else {
    Forecasts {
      unimproved: outlook.forecast_of(@model, unimproved, @unknowns, watched, prior) else return,
      drawn: outlook.forecast_of(@model, drawn + [draft.questions], @unknowns, watched, prior)
        else return,
    }
  }

  largest = forecasts.unimproved.variances.max() else 0.0
  for (ratio, allows_blemishes) in [(balance_ratio, false), (blemish_ratio, true)] {
    goal = Goal {
      ceiling: ratio * largest,
      allows_blemishes,
      worths: @model.worths,
      lenders: unimproved,
      earlier_spots: earlier,
      max_spots: spots.count(),
    }

    catching_up.catch_up(edit draft, edit forecasts.drawn, goal, edit rng)
  }

  spots = earlier.after(draft.questions)
  @forecasts = forecasts
}

// The comparisons that the unimproved versions so far measure.
fn Yardstick.measured_pairs(self) -> List<Pair> {
  claim every pair in result { comparisons.is_pair_of(@model.study.features, pair) }

  features = @model.study.features
  peers = List.filled_by(features.size, at => @spots.first_peers(at, features[at].levels.size))
  prove guesses.fits(peers, features)
  @model.pairs.filter(pair => peers[pair.feature][pair.earlier] == peers[pair.feature][pair.later])
}

// For each feature, the levels that aren't forbidden by themselves.
fn allowed_levels(study: Study) -> List<List<Int>> {
  claim coverage.are_levels_of(study.features, result)

  List.filled_by(study.features.size, feature => {
    List
      .filled_by(study.features[feature].levels.size, level => level)
      .filter(level => not shortages.is_forbidden_alone(study, feature, level))
  })
}

spec fn are_for(forecasts: Forecasts, study: Study) -> Bool {
  forecasts.unimproved.features == study.features and forecasts.drawn.features == study.features
}
