// Searches for questions that need fewer respondents. A rough search proposes them, and the errors
// that a researcher would be given decide whether they're kept.

import random
import ./bars
import ./climbing
import ./comparisons { Pair }
import ./covariance { Information }
import ./coverage
import ./design { Design, Version }
import ./forecast { Forecast }
import ./guesses { BadGuess, Guess }
import ./precision { Model, PrecisionError }
import ./revision { Revision }
import ./study { Feature }

// A gain that's smaller than this share of the error might be nothing but rounding.
const least_gain = 1e-8

pub fn sharpen(original: Design, seed: Int, given: [Guess], effort: Int) -> Design
    fails BadGuess | PrecisionError {
  claim (fails :negative_effort) == (effort < 0)
  claim if succeeds {
    result.study == original.study
      and are_no_duller(original.study.features, result.versions, original.versions)
  }

  claim if succeeds and result.versions != original.versions {
    precision.standard_errors(result, original.versions.size, given) never fails :too_extreme
  }

  claim if succeeds and effort == 0 { result.versions == original.versions }
  claim if succeeds
      and result.versions != original.versions
      and precision.standard_errors(original, original.versions.size, given) returns before
      and precision.standard_errors(result, original.versions.size, given) returns after {
    bars.is_no_worse(precision.values_of(after), precision.values_of(before))
  }

  if effort < 0 { fail :negative_effort }

  model = Model.new(original.study, given)
  before = model.errors(original.versions, original.versions.size)
  design.report(original.study, sharpest(model, original.versions, before, seed, effort))
}

// `before` has these versions' errors.
fn sharpest(
  model: Model,
  versions: [Version],
  before: [F64?],
  seed: Int,
  effort: Int,
) -> List<Version> {
  proved require design.are_all_fair(model.study, versions) and before.size == model.pairs.size
  claim design.are_all_fair(model.study, result)
  claim are_no_duller(model.study.features, result, versions)
  claim if effort == 0 { result == versions }
  claim if result != versions { model.errors(result, versions.size) never fails }
  claim if result != versions and model.errors(result, versions.size) returns after {
    bars.is_no_worse(after, before)
  }

  watched = among_measured(model.pairs, before)
  levels = coverage.shown_levels(model.study.features, versions.flat_map(version => version))
  var best = copy versions, best_error = precision.largest(before)
  if watched.is_empty() { return best }

  var revisions = versions.map(version => Revision.new(model.study, version))
  var rng = random.new(seed)
  for round in 0..effort {
    invariant are_revisions_of(revisions, model, versions)

    // Wherever the search wanders, the questions that would be returned have passed the check
    // below.
    invariant if best != versions and model.errors(best, versions.size) returns after {
      bars.is_no_worse(after, before)
    }

    // Each round starts from a fresh forecast, so that its rounding doesn't build up.
    var forecast =
      forecast_of(model, versions_of(revisions), levels, watched, best_error) else break
    var trial = copy revisions
    for edit revision in trial {
      climbing.climb(edit revision, edit forecast, model, levels, focus_in(round, effort), edit rng)
    }

    // A round is forgotten if it leads to questions that can't be judged, or measure less.
    proposed = versions_of(trial)
    after = model.errors(proposed, versions.size) catch _ { continue }
    errors = among_measured(after, before)
    if errors.any(error => error is none) { continue }

    revisions = trial
    error = precision.largest(errors)
    if error < best_error * (1.0 - least_gain) and has_no_larger_error(after, before) {
      best = proposed
      best_error = error
    }
  }

  best
}

// The search starts by lowering all the large errors, and ends on just the largest.
fn focus_in(round: Int, effort: Int) -> Int {
  (2.0 + 6.0 * (F64(round) + 1.0) / F64(effort)).to_int_clamped()
}

// Every level starts with a trace of information. So the forecast works whatever is confounded, and
// shows a comparison that would go unmeasured as having a huge variance.
fn forecast_of(
  model: Model,
  versions: [Version],
  levels: [List<Int>],
  watched: [Pair],
  largest_error: F64,
) -> Forecast? {
  proved require design.are_all_fair(model.study, versions)
  proved require coverage.are_levels_of(model.study.features, levels)
  proved require every pair in watched { comparisons.is_pair_of(model.study.features, pair) }
  claim if result is some(forecast) { forecast.features == model.study.features }

  // Any less than this, and the forecast's rounding would swamp it.
  prior = max(1e-4 / (largest_error * largest_error), 1e-12)
  features = model.study.features
  unknowns = coverage.all_but_baselines(levels)
  information = Information.new(features, model.worths, unknowns, versions, versions.size, prior)
  Forecast.new(features, try information.covariance(), unknowns, watched)
}

fn versions_of(revisions: [Revision]) -> List<Version> {
  revisions.map(revision => revision.version())
}

// Given an item for each comparison, returns those of the comparisons that have an error.
fn among_measured<T: Copy>(items: [T], errors: [F64?]) -> List<T> {
  proved require items.size == errors.size

  var kept = List<T>()
  for at, item in items {
    if errors[at] is not none { kept.push(item) }
  }

  kept
}

fn has_no_larger_error(after: [F64?], before: [F64?]) -> Bool {
  proved require after.size == before.size
  claim if result { bars.is_no_worse(after, before) }

  limit = before.filter_map(error => error).max() else return true
  every at, error in before {
    error is none or (after[at] is some(value) and value <= limit)
  }
}

// For claims.

pub spec fn are_no_duller(features: [Feature], versions: [Version], originals: [Version]) -> Bool {
  versions.size == originals.size
    and every at, version in versions { revision.is_no_duller(features, version, originals[at]) }
}

spec fn are_revisions_of(revisions: [Revision], model: Model, versions: [Version]) -> Bool {
  revisions.size == versions.size
    and every at, each in revisions { each.study == model.study and each.original == versions[at] }
}
