// Searches for questions that need fewer respondents. A rough search proposes them, and the errors
// that a researcher would be given decide whether they're kept.

import random
import ./bars { Bar }
import ./climbing
import ./coverage
import ./design { Design, Version }
import ./guesses { BadGuess, Guess }
import ./outlook { Outlook }
import ./precision { Model, PrecisionError }
import ./revision { Revision }
import ./study { Feature }

// A gain that's smaller than this share of the error might be nothing but rounding.
const least_gain = 1e-8

pub fn sharpen(original: Design, seed: Int, given: [Guess], effort: Int) -> Design
    fails BadGuess | PrecisionError {
  claim (fails :negative_effort) == (effort < 0)
  claim if succeeds {
    result.study == original.study
      and are_no_duller(original.study.features, result.versions, original.versions)
  }

  claim if succeeds and result.versions != original.versions {
    every respondents in 1..=original.versions.size {
      precision.standard_errors(result, respondents, given) never fails :too_extreme
    }
  }

  claim if succeeds and effort == 0 { result.versions == original.versions }
  claim if succeeds and result.versions != original.versions {
    every respondents in 1..=original.versions.size {
      if precision.standard_errors(original, respondents, given) returns before
          and precision.standard_errors(result, respondents, given) returns after {
        bars.is_no_worse(precision.values_of(after), precision.values_of(before))
      }
    }
  }

  if effort < 0 { fail :negative_effort }

  model = Model.new(original.study, given)
  whole = Bar.new(model.errors(original.versions, original.versions.size))
  design.report(original.study, sharpest(model, original.versions, whole, seed, effort))
}

// `whole` is what these versions achieve with one respondent each.
fn sharpest(
  model: Model,
  versions: [Version],
  whole: Bar,
  seed: Int,
  effort: Int,
) -> List<Version> {
  proved require design.are_all_fair(model.study, versions)
    and whole.errors.size == model.pairs.size
  claim design.are_all_fair(model.study, result)
  claim are_no_duller(model.study.features, result, versions)
  claim if effort == 0 { result == versions }
  claim if result != versions {
    every n in 1..=versions.size { model.errors(result, n) never fails }
  }

  claim if result != versions and model.errors(result, versions.size) returns after {
    bars.is_no_worse(after, whole.errors)
  }

  claim if result != versions {
    every n in 1..versions.size {
      if model.errors(versions, n) returns before and model.errors(result, n) returns after {
        bars.is_no_worse(after, before)
      }
    }
  }

  watched = whole.pairs(model)
  var best = copy versions, best_error = whole.largest
  if watched.is_empty() or effort == 0 { return best }

  levels = coverage.shown_levels(model.study.features, versions.flat_map(version => version))
  var passed = versions.map(version => Revision.new(model.study, version))
  var trial = copy passed, left_alone: Size = 0
  var rng = random.new(seed)
  early = bars.early_bars(model, versions)
  for round in 0..effort {
    invariant are_revisions_of(passed, model, versions) and are_revisions_of(trial, model, versions)

    // Wherever the search wanders, the questions that would be returned have met every bar.
    invariant if best != versions {
      every n in 1..=versions.size { model.errors(best, n) never fails }
    }

    invariant if best != versions and model.errors(best, versions.size) returns after {
      bars.is_no_worse(after, whole.errors)
    }

    invariant if best != versions {
      every n in 1..=early.size {
        if model.errors(best, n) returns after { bars.is_no_worse(after, early[n - 1].errors) }
      }
    }

    // Each round starts from fresh forecasts, so that their rounding doesn't build up.
    focus = focus_in(round, effort)
    var outlook =
      Outlook.new(model, versions_of(trial), levels, watched, best_error, focus) else break
    for at in left_alone..trial.size {
      outlook.turn_to(at, model, trial, early)
      climbing.climb(edit trial[at], edit outlook, model, levels, edit rng)
    }

    if not is_checked_after(round, effort, versions.size) { continue }

    // The rounds since the last check are forgotten if they miss an early bar, or lead to questions
    // that can't be judged or measure less. The forecasts might repeat a miss, so the next rounds
    // leave its versions alone, unless they just did.
    proposed = versions_of(trial)
    miss = bars.last_miss(early, model, proposed)
    judged: List<F64?>? = model.errors(proposed, versions.size) catch _ { none }
    left_alone = if miss is some(count) and count > left_alone { count } else { 0 }
    if miss is none and judged is some(after) and whole.largest_of(after) is some(error) {
      passed = copy trial
      if error < best_error * (1.0 - least_gain) and whole.is_met_by(after) {
        best = proposed
        best_error = error
      }
    } else {
      trial = copy passed
    }
  }

  best
}

// A check inverts a matrix for each version, so a long design only gets ten. The last round always
// has one.
fn is_checked_after(round: Int, effort: Int, version_count: Size) -> Bool {
  proved require 0 <= round < effort

  (effort - 1 - round) % max(1, min(version_count, effort.ceil_div(10))) == 0
}

// The search starts by lowering all the large errors, and ends on just the largest.
fn focus_in(round: Int, effort: Int) -> Int {
  (2.0 + 6.0 * (F64(round) + 1.0) / F64(effort)).to_int_clamped()
}

fn versions_of(revisions: [Revision]) -> List<Version> {
  revisions.map(revision => revision.version())
}

// For claims.

pub spec fn are_no_duller(features: [Feature], versions: [Version], originals: [Version]) -> Bool {
  versions.size == originals.size
    and every at, version in versions { revision.is_no_duller(features, version, originals[at]) }
}

spec fn are_revisions_of(revisions: [Revision], model: Model, versions: [Version]) -> Bool {
  revisions.size == versions.size
    and every at, each in revisions { each.study == model.study and each.original == versions[at] }
}
