// What a design achieves with each number of respondents, up to one for each version. A sharpened
// design has to do as well with every one of them.

import ./comparisons { Pair }
import ./design { Version }
import ./precision { Model }
import ./turnout { Turnout }

// What one number of respondents achieves.
pub type Bar {
  // The positions of the comparisons that are measured.
  measured: List<Int>,
  // The largest of their errors, or 0 if there are none.
  pub readonly largest: F64,
  pub readonly errors: ProofOnly<List<F64?>>,
}
  claim every at in @measured { 0 <= at < @errors.size }
  claim every at, error in @errors { error is none or @measured.has(at) }
  claim @measured.is_empty() or any error in @errors { identical(error, some(@largest)) }

pub fn Bar.new(errors: [F64?]) -> Bar {
  claim identical(result.errors, errors)

  var measured = List<Int>(), largest = 0.0
  for at, error in errors {
    value = error else continue
    if measured.is_empty() or value > largest { largest = value }
    measured.push(at)
  }

  Bar { measured, largest, errors: proof_only(errors) }
}

// The comparisons that are measured.
pub fn Bar.pairs(self, model: Model) -> List<Pair> {
  proved require @errors.size == model.pairs.size
  claim every pair in result { comparisons.is_pair_of(model.study.features, pair) }

  @measured.map(at => model.pairs[at])
}

// The largest error that another design has for those comparisons, or none if it has lost one.
pub fn Bar.largest_of(self, errors: [F64?]) -> F64? {
  proved require errors.size == @errors.size

  own = @measured.map(at => errors[at])
  if own.any(error => error is none) { none } else { precision.largest(own) }
}

pub fn Bar.is_met_by(self, errors: [F64?]) -> Bool {
  proved require errors.size == @errors.size
  claim if result { is_no_worse(errors, @errors) }

  @measured.all(at => errors[at] is some(value) and value <= @largest)
}

// A bar for each number of respondents, from 1, that leaves some version unanswered. One whose
// errors are too extreme has no comparisons to keep.
pub fn early_bars(model: Model, original: [Version]) -> List<Bar> {
  proved require design.are_all_fair(model.study, original)
  claim result.size == max(0, original.size - 1) and are_bars_of(result, model, original)

  var turnout = Turnout.new(model), bars = List<Bar>()
  for at in 0..original.size - 1 {
    invariant identical(turnout.model, model) and turnout.answered == original[..at]
    invariant bars.size == at and are_bars_of(bars, model, original)

    errors = turnout.next(model, original) else List<F64?>.filled(model.pairs.size, none)
    bars.push(Bar.new(errors))
  }

  bars
}

// The highest number of respondents with whom these versions fall short of the bar.
//
// Errors that are too extreme always fall short, even if the original's were. They could leave it
// in doubt whether one respondent fewer would do, and get a count refused that used to be given.
pub fn last_miss(bars: [Bar], model: Model, versions: [Version]) -> Int? {
  proved require design.are_all_fair(model.study, versions) and bars.size <= versions.size
  proved require every bar in bars { bar.errors.size == model.pairs.size }
  claim if result is some(respondents) { 1 <= respondents <= bars.size }
  claim if result is none {
    every n in 1..=bars.size { model.errors(versions, n) never fails }
  }

  claim if result is none {
    every n in 1..=bars.size {
      if model.errors(versions, n) returns errors { is_no_worse(errors, bars[n - 1].errors) }
    }
  }

  var turnout = Turnout.new(model), miss: Int? = none
  for at, bar in bars {
    invariant identical(turnout.model, model) and turnout.answered == versions[..at]

    is_met = turnout.next(model, versions) is some(errors) and bar.is_met_by(errors)
    if not is_met { miss = at + 1 }
  }

  miss
}

// For claims.

// Each comparison that had an error still has one, and it's no larger than some error was.
pub spec fn is_no_worse(after: [F64?], before: [F64?]) -> Bool {
  after.size == before.size and every at, error in before {
    error is none
      or (after[at] is some(value) and any other in before { other is some(was) and value <= was })
  }
}

pub spec fn are_bars_of(bars: [Bar], model: Model, original: [Version]) -> Bool {
  require design.are_all_fair(model.study, original)
  require bars.size <= original.size <= Size.max_items()

  every at, bar in bars {
    bar.errors.size == model.pairs.size
      and if model.errors(original, at + 1) returns errors { identical(bar.errors, errors) }
  }
}
