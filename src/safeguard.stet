// The last word on whether the swaps have cost a design too much precision. The yardstick only
// steers a search, by rough numbers. This goes by the errors that a researcher would be given.

import ./bars { Bar }
import ./design { Version }
import ./precision { Model }

// How many times the unimproved versions' largest error a drawn design may have.
pub const max_error_ratio = 1.25

// Whether the drawn versions keep NOTES.md's rule 12, with one respondent for each.
pub fn is_precise_enough(model: Model, drawn: [Version], unimproved: [Version]) -> Bool {
  proved require design.are_all_fair(model.study, drawn)
    and design.are_all_fair(model.study, unimproved)
  proved require drawn.size == unimproved.size
  claim if result
      and model.errors(unimproved, drawn.size) returns before
      and (every error in before { error is not none }) {
    model.errors(drawn, drawn.size) never fails
      and if model.errors(drawn, drawn.size) returns after { are_near(after, before) }
  }

  // This is much quicker than the errors are, where there are thousands of levels.
  coverage = precision.coverage_of(model.study, unimproved, drawn.size)
  if not model.pairs.all(pair => coverage.measures(pair)) { return true }

  standard = model.errors(unimproved, drawn.size) catch _ { return true }
  errors = model.errors(drawn, drawn.size) catch _ { return false }
  meets_standard(errors, standard)
}

fn meets_standard(errors: [F64?], standard: [F64?]) -> Bool {
  proved require errors.size == standard.size and every error in standard { error is not none }
  claim if result { are_near(errors, standard) }

  limits = standard.map(error => error.map(value => max_error_ratio * value))
  Bar.new(limits).is_met_by(errors)
}

// For claims.

// Every comparison is measured, with at most 1.25 times some error that there was before. The
// number is written out, so that a slip in the constant above would be caught.
pub spec fn are_near(after: [F64?], before: [F64?]) -> Bool {
  every error in after {
    error is some(value) and any other in before { other is some(was) and value <= 1.25 * was }
  }
}
