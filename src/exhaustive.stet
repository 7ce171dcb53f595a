// Settles whether a study has any fair question, by trying them all in order.

import ./rules { Alternative, Question }
import ./study { Study }

pub type Finding = found(Question) | all_forbidden | no_fair_question | out_of_steps

type OutOfSteps {}

// A step tries one level in one alternative.
pub fn search(study: Study, size: Int, step_limit: Int) -> Finding {
  claim if result is :found(question) { question.size == size }

  var steps_left = step_limit, chosen = List<Alternative>(), candidate = List<Int>()
  var is_any_allowed = false

  // Each set is tried just once, with its alternatives in dictionary order.
  loop {
    decreases steps_left

    has_next = advance(study, edit candidate, edit steps_left) catch _ { return :out_of_steps }
    if not has_next {
      candidate = chosen.pop() else break
      continue
    }

    is_any_allowed = true
    if not chosen.all(other => rules.can_share(study, candidate, other)) { continue }
    chosen.push(candidate)
    if chosen.size == size {
      if rules.find_fault(study, chosen) is none { return :found(chosen) }
      _ = chosen.pop()
    }
  }

  if is_any_allowed { :no_fair_question } else { :all_forbidden }
}

// Moves on to the next allowed alternative in dictionary order, or returns false if there's none.
// An empty one comes before all the others.
fn advance(study: Study, edit alternative: Alternative, edit steps_left: Int) -> Bool {
  claim if succeeds { 0 <= steps_left < old steps_left }

  var level = if alternative.pop() is some(last) { last + 1 } else { 0 }
  loop {
    if steps_left <= 0 { fail OutOfSteps {} }
    steps_left -= 1

    if level == study.features[alternative.size].levels.size {
      last = alternative.pop() else return false
      level = last + 1
      continue
    }

    alternative.push(level)
    if rules.is_forbidden(study, alternative) {
      _ = alternative.pop()
      level += 1
    } else if alternative.size == study.features.size {
      return true
    } else {
      level = 0
    }
  }
}
