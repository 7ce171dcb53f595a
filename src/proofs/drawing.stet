// Shows that the versions which `draw` checks its own against are those that an effort of 0 gives,
// and that the check goes by the errors that a researcher is given.

part of drawing

pub proof fn is_checked_against_no_effort(study: Study, plan: Plan) {
  require plan.versions >= 10 and plan.questions >= 8

  claim if draw(study, plan) returns drawn
      and draw(study, Plan { ..plan, effort: 0 }) returns unimproved
      and drawn.versions != unimproved.versions
      and precision.standard_errors(unimproved, plan.versions, []) returns before
      and (every error in before { error.value is not none }) {
    precision.standard_errors(drawn, plan.versions, []) never fails
  }

  claim if draw(study, plan) returns drawn
      and draw(study, Plan { ..plan, effort: 0 }) returns unimproved
      and drawn.versions != unimproved.versions
      and precision.standard_errors(unimproved, plan.versions, []) returns before
      and (every error in before { error.value is not none })
      and precision.standard_errors(drawn, plan.versions, []) returns after {
    safeguard.are_near(precision.values_of(after), precision.values_of(before))
  }

  if draw(study, plan) returns drawn
      and draw(study, Plan { ..plan, effort: 0 }) returns unimproved
      and drawn.versions != unimproved.versions {
    prove start_of(study, Plan { ..plan, effort: 0 }) returns start
      and start.unimproved == unimproved.versions
    prove Model.new(study, []) returns model
      and safeguard.is_precise_enough(model, drawn.versions, unimproved.versions)
    if Model.new(study, []) returns model
        and precision.standard_errors(unimproved, plan.versions, []) returns before
        and (every error in before { error.value is not none }) {
      prove model.errors(unimproved.versions, plan.versions) returns errors
        and identical(errors, precision.values_of(before))
        and every error in errors { error is not none }
    }
  }
}
