// Settles whether a study has any fair question, by trying them all in order.

import ./budget { Budget, OutOfSteps }
import ./rules { Alternative, Question }
import ./study { Study }

pub type Finding = found(Question) | all_forbidden | no_fair_question

// A step tries one level in one alternative, or compares a few alternatives.
pub fn search(study: Study, size: Int, step_limit: Int) -> Finding fails OutOfSteps {
  claim if succeeds and result is :found(question) { question.size == size }

  var budget = Budget.new(step_limit), chosen = List<Alternative>(), candidate = List<Int>()
  var is_any_allowed = false

  // Each set is tried just once, with its alternatives in dictionary order.
  loop {
    decreases budget.steps_left

    if not advance(study, edit candidate, edit budget) {
      candidate = chosen.pop() else break
      continue
    }

    is_any_allowed = true
    budget.spend_on_comparing(1, chosen.size)
    if not chosen.all(other => rules.can_share(study, candidate, other)) { continue }
    chosen.push(candidate)
    if chosen.size == size {
      if rules.find_fault(study, chosen) is none { return :found(chosen) }
      budget.spend_on_comparing(size, size)
      _ = chosen.pop()
    }
  }

  if is_any_allowed { :no_fair_question } else { :all_forbidden }
}

// Moves on to the next allowed alternative in dictionary order, or returns false if there's none.
// An empty one comes before all the others.
fn advance(study: Study, edit alternative: Alternative, edit budget: Budget) -> Bool
    fails OutOfSteps {
  claim if succeeds { 0 <= budget.steps_left < old budget.steps_left }

  var level = if alternative.pop() is some(last) { last + 1 } else { 0 }
  loop {
    decreases budget.steps_left

    budget.spend(1)
    if level == study.features[alternative.size].levels.size {
      last = alternative.pop() else return false
      level = last + 1
      continue
    }

    alternative.push(level)
    if rules.is_forbidden(study, alternative) {
      _ = alternative.pop()
      level += 1
    } else if alternative.size == study.features.size {
      return true
    } else {
      level = 0
    }
  }
}
