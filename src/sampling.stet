// Draws fair questions at random, with no thought for balance.

import random { Rng }
import ./budget { Budget, OutOfSteps }
import ./rules { Alternative, Question }
import ./study { Study }

// How many draws in a row may fail to lengthen a question before it's abandoned.
const patience = 200

// Starts again after each run of bad luck, and only returns none when it's out of steps. That
// doesn't mean that there's no such question.
pub fn search(study: Study, size: Int, edit rng: Rng, step_limit: Int) -> Question? {
  proved require size >= 1
  claim terminates
  claim if result is some(question) { question.size == size and rules.is_fair(study, question) }

  var budget = Budget.new(step_limit)
  loop {
    decreases budget.steps_left

    drawn = try_question(study, size, edit rng, edit budget) catch _ { return none }
    if drawn is not none { return drawn }
  }
}

// Makes just one try, and returns none after a run of bad luck.
pub fn random_question(study: Study, size: Int, edit rng: Rng) -> Question? {
  proved require size >= 1
  claim if result is some(question) { question.size == size and rules.is_fair(study, question) }

  var budget = Budget.new(Int.max_value())
  try_question(study, size, edit rng, edit budget) catch _ { none }
}

fn try_question(study: Study, size: Int, edit rng: Rng, edit budget: Budget) -> Question?
    fails OutOfSteps {
  proved require size >= 1
  claim if succeeds { 0 <= budget.steps_left < old budget.steps_left }
  claim if succeeds and result is some(question) {
    question.size == size and rules.is_fair(study, question)
  }

  var question = List<Alternative>()
  for length in 0..size {
    invariant question.size == length and rules.are_complete(study.features, question)

    if not lengthen(study, edit question, size, edit rng, edit budget) { return none }
  }

  question
}

// Tries to add one alternative, and if it's the last, to leave the question fair.
fn lengthen(
  study: Study,
  edit question: Question,
  size: Int,
  edit rng: Rng,
  edit budget: Budget,
) -> Bool fails OutOfSteps {
  proved require question.size < size and rules.are_complete(study.features, question)
  claim if succeeds and result {
    question.size == old question.size + 1
      and rules.are_complete(study.features, question)
      and (question.size < size or rules.is_fair(study, question))
  }

  for _ in 0..patience {
    invariant question.size == old question.size and rules.are_complete(study.features, question)

    alternative = random_alternative(study, edit rng, edit budget) else continue
    budget.spend_on_comparing(1, question.size)

    // A newcomer may take one alternative's place. Otherwise an early one that's very good or very
    // bad would shut out all the rest.
    if question.count(other => not rules.can_share(study, alternative, other)) > 1 { continue }
    if question.find_where(other => not rules.can_share(study, alternative, other)) is some(at) {
      _ = question.remove(at)
      question.push(alternative)
      continue
    }

    question.push(alternative)
    if question.size < size or rules.find_fault(study, question) is none { return true }
    budget.spend_on_comparing(size, size)
    _ = question.swap_remove(rng.below(size))
  }

  false
}

// Returns none if the first features' levels leave a later feature with none that's allowed.
fn random_alternative(study: Study, edit rng: Rng, edit budget: Budget) -> Alternative?
    fails OutOfSteps {
  claim if succeeds and result is some(drawn) { rules.is_complete(study.features, drawn) }

  var alternative = List<Int>()
  for at, feature in study.features {
    var untried = List.filled_by(feature.levels.size, level => level)
    loop {
      if untried.is_empty() { return none }
      budget.spend(1)
      alternative.push(untried.swap_remove(rng.below(untried.size)))
      if not rules.is_forbidden(study, alternative) { break }
      alternative.truncate(at)
    }
  }

  alternative
}
