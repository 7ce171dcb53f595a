// Finds the fewest respondents that would measure every comparison precisely enough.

import ./comparisons
import ./design { Design, Version }
import ./guesses { BadGuess, Guess }
import ./precision { Model, PrecisionError }

const max_respondents = 1_000_000_000

pub fn needed(design: Design, target: F64, given: [Guess]) -> Int fails BadGuess | PrecisionError {
  claim (fails :bad_target) == not target > 0.0
  claim if succeeds { 1 <= result <= max_respondents }
  claim if succeeds { precision.standard_errors(design, result, given) never fails }
  claim if succeeds and precision.standard_errors(design, result, given) returns errors {
    precision.are_within(precision.values_of(errors), target)
  }

  claim if succeeds and precision.standard_errors(design, result - 1, given) returns errors {
    not precision.are_within(precision.values_of(errors), target)
  }

  if not target > 0.0 { fail :bad_target }

  model = Model.new(design.study, given)
  coverage = precision.coverage_of(design.study, design.versions, design.versions.size)
  if model.pairs.first_where(pair => not coverage.measures(pair)) is some(pair) {
    fail :unmeasurable(comparisons.name_of(design.study.features, pair))
  }

  fewest(model, design.versions, target)
}

// Another respondent never raises an error, so this can halve the range until one number is left.
fn fewest(model: Model, versions: [Version], target: F64) -> Int fails PrecisionError {
  proved require design.are_all_fair(model.study, versions)
  claim if fails { fails :too_extreme or fails :over_a_billion }
  claim if succeeds {
    1 <= result <= max_respondents and model.errors(versions, result) never fails
  }

  claim if succeeds and model.errors(versions, result) returns errors {
    precision.are_within(errors, target)
  }

  claim if succeeds and result > 1 and model.errors(versions, result - 1) returns errors {
    not precision.are_within(errors, target)
  }

  var too_few = 0, enough = max_respondents + 1, is_in_doubt = false
  var hints = likely_bounds(model, versions, target)
  while enough - too_few > 1 {
    decreases enough - too_few
    invariant 0 <= too_few < enough <= max_respondents + 1

    // The upper end is enough and the lower one isn't, once each has been tried.
    invariant enough > max_respondents or is_enough(model, versions, enough, target) returns true
    invariant too_few == 0
      or is_in_doubt
      or is_enough(model, versions, too_few, target) returns false

    count = (hints.pop() else (too_few + enough) / 2).clamp(too_few + 1, enough - 1)

    // The first few versions alone may be too lopsided to judge. That only matters if no larger
    // number turns out to be too few.
    verdict: Bool? = is_enough(model, versions, count, target) catch _ { none }
    if verdict == true {
      enough = count
    } else {
      too_few = count
      is_in_doubt = verdict is none
    }
  }

  if is_in_doubt { fail :too_extreme }
  if enough > max_respondents { fail :over_a_billion }
  enough
}

fn is_enough(model: Model, versions: [Version], respondents: Int, target: F64) -> Bool
    fails PrecisionError {
  proved require design.are_all_fair(model.study, versions) and respondents >= 0
  claim if fails { fails :too_extreme }
  claim if succeeds and result { model.errors(versions, respondents) never fails }
  claim if succeeds and model.errors(versions, respondents) returns errors {
    result == precision.are_within(errors, target)
  }

  // This comes first, since it holds however extreme the guesses are.
  coverage = precision.coverage_of(model.study, versions, respondents)
  if not model.pairs.all(pair => coverage.measures(pair)) { return false }
  model.errors(versions, respondents).all(error => error is some(value) and value <= target)
}

// Dealing every version n times divides each variance by n. So the answer is between two multiples
// of the number of versions, and trying those first saves most of the search.
fn likely_bounds(model: Model, versions: [Version], target: F64) -> List<Int> fails PrecisionError {
  proved require design.are_all_fair(model.study, versions)
  claim if fails { fails :too_extreme }

  ratio = precision.largest(model.errors(versions, versions.size)) / target
  rounds = (ratio * ratio).ceil()
  [rounds - 1.0, rounds].map(each => (each * F64(versions.size)).to_int_clamped())
}
