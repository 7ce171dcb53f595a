// Says how precisely some respondents would measure each of a study's comparisons.

import ./comparisons { Comparison, Pair }
import ./covariance { Information }
import ./coverage { Coverage }
import ./design { Design, Version }
import ./guesses { BadGuess, Guess, Worths }
import ./rules
import ./study { Study }

// The value is none if the comparison is unmeasurable.
pub data StandardError { comparison: Comparison, value: F64? }

StandardError is Shown {
  fn text(self) -> Text {
    if @value is some(error) { "{@comparison}: {error}" } else { "{@comparison}: unmeasurable" }
  }
}

pub type PrecisionError =
  | too_few_respondents
  | bad_target
  | negative_effort
  | unmeasurable(Comparison)
  | over_a_billion
  | too_extreme

PrecisionError is Shown {
  fn text(self) -> Text {
    match self {
      :too_few_respondents => "there has to be at least 1 respondent"
      :bad_target => "the target error has to be above 0"
      :negative_effort => "the effort has to be at least 0"
      :unmeasurable(comparison) => "no number of respondents could measure {comparison}"
      :over_a_billion => "the target needs over a billion respondents"
      :too_extreme => "the guesses make some choices so certain that the errors can't be "
        + "worked out to four digits: guess worths that are closer together"
    }
  }
}

// A study with its comparisons and the guessed worths, by which any of its designs can be judged.
pub type Model {
  pub readonly study: Study,
  pub readonly pairs: List<Pair>,
  pub readonly worths: Worths,
}
  claim every pair in @pairs { comparisons.is_pair_of(@study.features, pair) }
  claim study.is_level_table(@worths, @study.features)

pub fn Model.new(study: Study, given: [Guess]) -> Model fails BadGuess {
  claim succeeds == guesses.are_valid_guesses(study.features, given)
  claim if succeeds {
    result.study == study and result.pairs == comparisons.pairs_of(study)
  }

  worths = guesses.worths_of(study.features, given)
  Model { study, pairs: comparisons.pairs_of(study), worths }
}

// The error of each of the pairs, or none for one that isn't measured.
pub fn Model.errors(self, versions: [Version], respondents: Int) -> List<F64?>
    fails PrecisionError {
  proved require design.are_all_fair(@study, versions) and respondents >= 0
  claim if fails { fails :too_extreme }
  claim if succeeds { result.size == @pairs.size }
  claim if succeeds {
    every at, pair in @pairs {
      (result[at] is not none) == coverage_of(@study, versions, respondents).measures(pair)
    }
  }

  coverage = coverage_of(@study, versions, respondents)
  answered = versions[..min(respondents, versions.size)]
  information = Information.new(@study.features, @worths, coverage.unknowns, answered, respondents)
  @errors_from(coverage, information) else fail :too_extreme
}

// The same, given what the answers measure and how well. Returns none if that's too extreme.
pub fn Model.errors_from(self, coverage: Coverage, take information: Information) -> List<F64?>? {
  proved require coverage.features == @study.features and information.features == @study.features

  // With no number to give, no guess is too extreme.
  if not @pairs.any(pair => coverage.measures(pair)) { return List<F64?>.filled(@pairs.size, none) }

  covariance = try information.covariance()
  @pairs.map(pair => if coverage.measures(pair) { covariance.error(pair) } else { none })
}

// The largest error among the pairs that are measured, or 0 if none is.
pub fn largest(errors: [F64?]) -> F64 {
  var most = 0.0
  for error in errors {
    if error is some(value) { most = max(most, value) }
  }

  most
}

// What these respondents would measure. With too few of them, the last versions go unanswered.
pub fn coverage_of(study: Study, versions: [Version], respondents: Int) -> Coverage {
  proved require design.are_all_fair(study, versions) and respondents >= 0
  claim result.features == study.features

  answered = versions[..min(respondents, versions.size)]
  Coverage.new(study.features, answered.flat_map(version => version))
}

pub fn standard_errors(design: Design, respondents: Int, given: [Guess]) -> List<StandardError>
    fails BadGuess | PrecisionError {
  claim if succeeds {
    respondents >= 1
      and Model.new(design.study, given) returns model
      and model.errors(design.versions, respondents) returns errors
      and identical(errors, values_of(result))
  }

  claim if fails :too_extreme {
    respondents >= 1
      and Model.new(design.study, given) returns model
      and model.errors(design.versions, respondents) fails
  }

  if respondents < 1 { fail :too_few_respondents }

  model = Model.new(design.study, given)
  errors = model.errors(design.versions, respondents)
  List.filled_by(errors.size, at => {
    comparison = comparisons.name_of(design.study.features, model.pairs[at])
    StandardError { comparison, value: errors[at] }
  })
}

// For claims.

pub spec fn values_of(errors: [StandardError]) -> [F64?] { errors.map(error => error.value) }

pub spec fn are_within(errors: [F64?], target: F64) -> Bool {
  every error in errors { error is some(value) and value <= target }
}
