// Settles whether a study has any fair question, by trying them all in order.

part proofs/exhaustive

import ./budget { Budget, OutOfSteps }
import ./rules { Alternative, Question }
import ./study { Study }

pub type Finding = found(Question) | all_forbidden | no_fair_question

// A step tries one level in one alternative, or compares a few alternatives.
pub fn search(study: Study, size: Int, step_limit: Int) -> Finding fails OutOfSteps {
  proved require size >= 2
  claim terminates
  claim if succeeds {
    match result {
      :found(question) => question.size == size and rules.is_fair(study, question)
      :all_forbidden => not rules.has_allowed_alternative(study)
      :no_fair_question =>
        rules.has_allowed_alternative(study) and not rules.has_fair_question(study, size)
    }
  }

  var budget = Budget.new(step_limit), chosen = List<Alternative>(), candidate = List<Int>()
  var is_any_allowed = false

  // Each set is tried just once, with its alternatives in dictionary order.
  loop {
    decreases budget.steps_left
    invariant every each_one in chosen { rules.may_be_shown(study, each_one) }
    invariant if is_any_allowed {
      rules.has_allowed_alternative(study)
    } else {
      candidate.is_empty() and chosen.is_empty()
    }

    // Every fair question is still ahead, so if the search runs out, there are none.
    invariant has_missed_nothing(study, size, chosen, candidate)

    spec last = candidate
    if not advance(study, edit candidate, edit budget) {
      proof backing_up_misses_nothing(study, size, chosen, last)
      candidate = chosen.pop() else break
      continue
    }

    is_any_allowed = true
    budget.spend_on_comparing(1, chosen.size)
    if not chosen.all(other => rules.can_share(study, candidate, other)) {
      proof skipping_misses_nothing(study, size, chosen, last, candidate)
      continue
    }

    proof choosing_misses_nothing(study, size, chosen, last, candidate)
    chosen.push(candidate)
    if chosen.size == size {
      if rules.find_fault(study, chosen) is none { return :found(chosen) }
      budget.spend_on_comparing(size, size)
      proof dropping_misses_nothing(study, size, chosen)
      _ = chosen.pop()
    }
  }

  if is_any_allowed { :no_fair_question } else { :all_forbidden }
}

// Whether any alternative is allowed. It stops at the first.
pub fn has_alternative(study: Study, step_limit: Int) -> Bool fails OutOfSteps {
  claim if succeeds { result == rules.has_allowed_alternative(study) }

  var budget = Budget.new(step_limit), candidate = List<Int>()
  advance(study, edit candidate, edit budget)
}

// Moves on to the next allowed alternative in dictionary order, or returns false if there's none.
// An empty one comes before all the others.
fn advance(study: Study, edit alternative: Alternative, edit budget: Budget) -> Bool
    fails OutOfSteps {
  proved require alternative.is_empty() or rules.is_complete(study.features, alternative)
  claim if succeeds { 0 <= budget.steps_left < old budget.steps_left }
  claim if succeeds and result { is_next(study, old alternative, alternative) }
  claim if succeeds and not result { is_last(study, old alternative) }

  var level = if alternative.pop() is some(last) { last + 1 } else { 0 }
  loop {
    decreases budget.steps_left
    invariant 0 <= level <= study.features[alternative.size].levels.size
    invariant every at, each_level in alternative {
      0 <= each_level < study.features[at].levels.size
    }

    invariant every other: Alternative {
      if rules.may_be_shown(study, other) and is_after(other, old alternative) {
        is_from(other, alternative)
          and (other[..alternative.size] != alternative or other[alternative.size] >= level)
      }
    }

    budget.spend(1)
    if level >= study.features[alternative.size].levels.size {
      last = alternative.pop() else return false
      level = last + 1
      continue
    }

    alternative.push(level)
    if rules.is_forbidden(study, alternative) {
      _ = alternative.pop()
      level += 1
    } else if alternative.size == study.features.size {
      return true
    } else {
      level = 0
    }
  }
}
