// Draws fair questions at random, with no thought for balance.

import random { Rng }
import ./budget { Budget }
import ./rules { Alternative, Question }
import ./study { Study }

// How many draws in a row may fail to lengthen a question before it's abandoned.
const patience = 200

// Returns none after a run of bad luck, or if comparing the alternatives takes too many steps.
// Neither means that there's no such question.
pub fn random_question(
  study: Study,
  size: Int,
  edit rng: Rng,
  step_limit: Int = Int.max_value(),
) -> Question? {
  proved require size >= 1
  claim terminates
  claim if result is some(question) { question.size == size and rules.is_fair(study, question) }

  var question = List<Alternative>(), misses = 0, budget = Budget.new(step_limit)
  while misses < patience {
    decreases (size - question.size, patience - misses)
    invariant question.size < size
    invariant rules.are_complete(study.features, question)

    misses += 1
    alternative = random_alternative(study, edit rng) else continue
    budget.spend_on_comparing(1, question.size) catch _ { return none }

    // A newcomer may take one alternative's place. Otherwise an early one that's very good or very
    // bad would shut out all the rest.
    if question.count(other => not rules.can_share(study, alternative, other)) > 1 { continue }
    clash = question.find_where(other => not rules.can_share(study, alternative, other))
    if clash is some(at) { _ = question.remove(at) }
    question.push(alternative)

    if question.size == size {
      if rules.find_fault(study, question) is none { return question }
      budget.spend_on_comparing(size, size) catch _ { return none }
      _ = question.swap_remove(rng.below(size))
    } else if clash is none {
      misses = 0
    }
  }

  none
}

// Returns none if the first features' levels leave a later feature with none that's allowed.
fn random_alternative(study: Study, edit rng: Rng) -> Alternative? {
  claim if result is some(drawn) { rules.is_complete(study.features, drawn) }

  var alternative = List<Int>()
  for at, feature in study.features {
    var untried = List.filled_by(feature.levels.size, level => level)
    loop {
      if untried.is_empty() { return none }
      alternative.push(untried.swap_remove(rng.below(untried.size)))
      if not rules.is_forbidden(study, alternative) { break }
      alternative.truncate(at)
    }
  }

  alternative
}
