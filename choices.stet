// Draws sets of made-up alternatives for preference studies.
//
// Describe the features with `Study.new`, and pass that to `draw` with a `Plan`. The `Design` that
// it returns has the questions, their counts, and any effects that couldn't be told apart. To get
// the same report on other questions, call `Design.review`.
//
// For any design, `standard_errors` says how precisely it measures the levels, and
// `respondents_needed` says how many people it takes. `sharpen` changes its questions so that it
// takes fewer. After that, `add_offer` can end each question with what people have today.

pub module

// No index or sum is left to a hidden guard.
must only panic explicitly

import ./src/bars
import ./src/checked
import ./src/comparisons
import ./src/counts
import ./src/design
import ./src/drawing
import ./src/effects
import ./src/exhaustive
import ./src/guesses as guessing
import ./src/offering
import ./src/offers
import ./src/precision
import ./src/respondents as counting
import ./src/rules
import ./src/safeguard
import ./src/sampling
import ./src/sharpening
import ./src/study

pub type Order = study.Order
pub type Feature = study.Feature
pub type Setting = study.Setting
pub type Study = study.Study
pub type StudyError = study.StudyError

pub type Alternative = rules.Alternative
pub type Question = rules.Question
pub type Version = design.Version
pub type Design = design.Design
pub type LevelCounts = counts.LevelCounts
pub type PairCounts = counts.PairCounts
pub type Confound = effects.Confound
pub type Effect = effects.Effect
pub type UnfairQuestion = design.UnfairQuestion
pub type Fault = rules.Fault

pub type Plan = drawing.Plan
pub type DrawError = drawing.DrawError

pub type Guess = guessing.Guess
pub type BadGuess = guessing.BadGuess
pub type GuessFault = guessing.GuessFault
pub type Comparison = comparisons.Comparison
pub type StandardError = precision.StandardError
pub type PrecisionError = precision.PrecisionError

pub type BadOffer = offers.BadOffer
pub type OfferFault = offers.OfferFault
pub type OfferError = offering.OfferError

// Draws the questionnaires that the plan asks for.
pub fn draw(study: Study, plan: Plan) -> Design fails DrawError {
  claim terminates
  claim never panics except [checked.too_large]

  // The design is for this study, and has as many versions, questions and alternatives as planned.
  claim if succeeds {
    result.study == study and drawing.has_shape(result.versions, plan)
  }

  // A plan is only refused if it asks for too little.
  claim (fails :too_small(_, _)) == not drawing.is_valid_plan(plan)

  // A study is only called impossible if it is, and the reason that's given is the right one.
  claim if fails :all_forbidden { not rules.has_allowed_alternative(study) }
  claim if fails :no_fair_question(_) {
    rules.has_allowed_alternative(study) and not rules.has_fair_question(study, plan.alternatives)
  }

  // A feature with no level left is always noticed, wherever it's listed and whatever the limit.
  claim if drawing.is_valid_plan(plan) and rules.has_forbidden_feature(study) {
    fails :all_forbidden
  }

  // It only gives up if the full search and the random draws did, each with all of the plan's
  // limit. If the plan has more alternatives than exist, they only had to find one that's allowed.
  claim if fails :gave_up(_) {
    if plan.alternatives > rules.alternative_count(study.features) {
      exhaustive.has_alternative(study, plan.search_limit) fails
        and sampling.finds_alternative(study, _, drawing.chance_limit(plan)) returned false
    } else {
      exhaustive.search(study, plan.alternatives, plan.search_limit) fails
        and sampling.search(study, plan.alternatives, _, drawing.chance_limit(plan)) returned none
    }
  }

  drawing.draw(study, plan)
}

// The swaps never cost a design of a useful size much precision. If the unimproved questions
// measure every comparison, so does the design, and its largest error is at most 1.25 times theirs.
pub proof fn swaps_keep_precision(study: Study, plan: Plan) {
  require plan.versions >= 10 and plan.questions >= 8

  claim if draw(study, plan) returns drawn
      and draw(study, Plan { ..plan, effort: 0 }) returns unimproved
      and drawn.versions != unimproved.versions
      and standard_errors(unimproved, plan.versions) returns before
      and (every error in before { error.value is not none }) {
    standard_errors(drawn, plan.versions) never fails
  }

  claim if draw(study, plan) returns drawn
      and draw(study, Plan { ..plan, effort: 0 }) returns unimproved
      and drawn.versions != unimproved.versions
      and standard_errors(unimproved, plan.versions) returns before
      and (every error in before { error.value is not none })
      and standard_errors(drawn, plan.versions) returns after {
    safeguard.are_near(precision.values_of(after), precision.values_of(before))
  }

  drawing.is_checked_against_no_effort(study, plan)
}

// Each comparison's standard error, when this many respondents are dealt the versions in turn.
pub fn standard_errors(
  design: Design,
  respondents: Int,
  guesses: [Guess] = [],
) -> List<StandardError> fails BadGuess | PrecisionError {
  claim terminates
  claim never panics

  claim (fails :too_few_respondents) == (respondents < 1)
  claim if respondents >= 1 {
    (fails BadGuess { .. }) == not guessing.are_valid_guesses(design.study.features, guesses)
  }

  // Each comparison is listed by its names. It gets a number exactly if the versions that are
  // answered measure it, which has nothing to do with the guesses.
  claim if succeeds {
    pairs = comparisons.pairs_of(design.study)
    coverage = precision.coverage_of(design.study, design.versions, respondents)
    result.size == pairs.size and every at, pair in pairs {
      result[at].comparison == comparisons.name_of(design.study.features, pair)
        and (result[at].value is not none) == coverage.measures(pair)
    }
  }

  precision.standard_errors(design, respondents, guesses)
}

// The fewest respondents with whom every comparison has an error no greater than the target.
pub fn respondents_needed(design: Design, target: F64, guesses: [Guess] = []) -> Int
    fails BadGuess | PrecisionError {
  claim terminates
  claim never panics

  claim (fails :bad_target) == not target > 0.0

  claim if succeeds { 1 <= result <= 1_000_000_000 }

  claim if succeeds { standard_errors(design, result, guesses) never fails }

  // The number is enough, by the errors that `standard_errors` reports, and one fewer isn't.
  claim if succeeds and standard_errors(design, result, guesses) returns errors {
    precision.are_within(precision.values_of(errors), target)
  }

  claim if succeeds and standard_errors(design, result - 1, guesses) returns errors {
    not precision.are_within(precision.values_of(errors), target)
  }

  counting.needed(design, target, guesses)
}

// Searches for questions that need fewer respondents, by lowering the largest error that the design
// has with one respondent for each version, and never raising the one that it has with fewer.
// `effort` is how many changes to try for each alternative.
pub fn sharpen(design: Design, seed: Int, guesses: [Guess] = [], effort: Int = 200) -> Design
    fails BadGuess | PrecisionError {
  claim terminates
  claim never panics

  claim (fails :negative_effort) == (effort < 0)
  claim if succeeds and effort == 0 { result.versions == design.versions }

  // Each version keeps its shape, and gets no more repeats and no more dull questions.
  claim if succeeds {
    result.study == design.study
      and sharpening.are_no_duller(design.study.features, result.versions, design.versions)
  }

  // If anything changes, then however few of the versions get answered, the errors can be worked
  // out. All that was measured still is, and the largest of its errors is no larger.
  claim if succeeds and result.versions != design.versions {
    every respondents in 1..=design.versions.size {
      standard_errors(result, respondents, guesses) never fails :too_extreme
    }
  }

  claim if succeeds and result.versions != design.versions {
    every respondents in 1..=design.versions.size {
      if standard_errors(design, respondents, guesses) returns before
          and standard_errors(result, respondents, guesses) returns after {
        bars.is_no_worse(precision.values_of(after), precision.values_of(before))
      }
    }
  }

  // So the respondents that any target needed are still enough, if there was a version for each.
  claim if succeeds and result.versions != design.versions {
    every target: F64 {
      if respondents_needed(design, target, guesses) returns needed
          and needed <= design.versions.size
          and standard_errors(design, needed, guesses) returns _
          and standard_errors(result, needed, guesses) returns errors {
        precision.are_within(precision.values_of(errors), target)
      }
    }
  }

  sharpening.sharpen(design, seed, guesses, effort)
}

// Ends every question with today's offer, which is a (feature, level) for each feature. Where that
// would break a rule, made-up alternatives are replaced. `search_limit` is how many steps that may
// take for each question.
pub fn add_offer(design: Design, offer: [(Text, Text)], search_limit: Int = 20_000_000) -> Design
    fails BadOffer | OfferError {
  claim terminates
  claim never panics

  claim (fails :negative_search_limit) == (search_limit < 0)
  claim if search_limit >= 0 {
    (fails BadOffer { .. }) == not offers.is_valid_offer(design.study.features, offer)
  }

  // Every question ends with the offer that was named.
  claim if succeeds {
    result.study == design.study and every version in result.versions {
      every question in version {
        question.last() is some(last) and offers.is_named(design.study.features, last, offer)
      }
    }
  }

  // Each version and question is still there, and each question has one more alternative. Those
  // that it kept are in their places, and it only loses any if it would otherwise be unfair.
  claim if succeeds and offers.levels_of(design.study.features, offer) returns levels {
    result.versions.size == design.versions.size and every at, version in design.versions {
      offering.is_extension(design.study, result.versions[at], version, levels)
    }
  }

  // A design is only refused if the offer would make a question unfair, and for the right reason.
  claim if fails OfferError(error)
      and offers.levels_of(design.study.features, offer) returns levels {
    search_limit < 0 or any at, version in design.versions {
      offering.is_true_of(error, design.study, version, at, levels)
    }
  }

  offering.add_offer(design, offer, search_limit)
}
