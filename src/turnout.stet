// Works out the errors with one respondent, then two, and so on up to one for each version. Asking
// the model afresh for each number would take time that grows with the square of the versions.

import ./covariance { Information }
import ./coverage { Coverage }
import ./design { Version }
import ./precision { Model }
import ./rules { Question }
import ./study { Setting }

pub type Turnout {
  // The versions that have been answered, once each.
  pub readonly answered: List<Version>,
  questions: List<Question>,
  unknowns: List<Setting>,
  information: Information,
  pub readonly model: ProofOnly<Model>,
}
  claim design.are_all_fair(@model.study, @answered)
  claim @questions == @answered.flat_map(version => version)
  claim every setting in @unknowns { study.is_setting_of(@model.study.features, setting) }
  claim @information.features == @model.study.features
  claim identical(
    some(@information),
    covariance.once_each(@model.study.features, @model.worths, @unknowns, @answered),
  )

// Nobody has answered yet.
pub fn Turnout.new(model: Model) -> Turnout {
  claim identical(result.model, model) and result.answered.is_empty()

  information = Information.new(model.study.features, model.worths, [], [], 0)
  Turnout { answered: [], questions: [], unknowns: [], information, model: proof_only(model) }
}

// Deals out the next version, and returns the errors, or none if they're too extreme.
pub fn Turnout.next(edit self, model: Model, versions: [Version]) -> List<F64?>? {
  proved require identical(model, @model) and design.are_all_fair(model.study, versions)
  proved require @answered.size < versions.size and @answered == versions[..@answered.size]
  claim identical(model, @model) and @answered == versions[..(old @answered).size + 1]
  claim if result is some(errors) { errors.size == model.pairs.size }
  claim if result is not none { model.errors(versions, @answered.size) never fails }
  claim if model.errors(versions, @answered.size) returns errors {
    result is some(own) and identical(own, errors)
  }

  features = model.study.features
  version = versions[@answered.size]
  @answered.push(version)
  @questions.extend(version)
  coverage = Coverage.new(features, @questions)

  // The unknowns only change when more is shown or measured, so this seldom starts again.
  if coverage.unknowns == @unknowns {
    @information = @information.with_answers(features, model.worths, version, 1.0)
  } else {
    @unknowns = coverage.unknowns
    @information = Information.new(features, model.worths, @unknowns, @answered, @answered.size)
  }

  spec n = @answered.size
  prove versions[..min(n, versions.size)] == @answered
  prove if precision.coverage_of(model.study, versions, n) returns fresh {
    identical(coverage, fresh)
  }

  prove if Information.new(features, model.worths, coverage.unknowns, @answered, n) returns fresh {
    identical(@information, fresh)
  }

  model.errors_from(coverage, @information)
}
