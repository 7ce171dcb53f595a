// Draws fair questions at random, with no thought for balance.

import random { Rng }
import ./budget { Budget, OutOfSteps }
import ./rules { Alternative, Question }
import ./study { Study }

// How many draws in a row may fail to lengthen a question before it's abandoned.
const patience = 200

// Stands for a level that hasn't been drawn yet. No forbidden combination has it.
const no_level = -1

// Starts again after each run of bad luck, and only returns none when it's out of steps. That
// doesn't mean that there's no such question.
pub fn search(study: Study, size: Int, edit rng: Rng, step_limit: Int) -> Question? {
  proved require size >= 1
  claim terminates
  claim if result is some(question) { question.size == size and rules.is_fair(study, question) }

  var budget = Budget.new(step_limit)
  loop {
    decreases budget.steps_left

    drawn = try_question(study, size, edit rng, edit budget) catch _ { return none }
    if drawn is not none { return drawn }
  }
}

// Looks for just one allowed alternative, and only returns false when it's out of steps.
pub fn finds_alternative(study: Study, edit rng: Rng, step_limit: Int) -> Bool {
  claim if result { rules.has_allowed_alternative(study) }

  var budget = Budget.new(step_limit), sequence = random_sequence(study, edit rng)
  loop {
    decreases budget.steps_left

    drawn = random_alternative(study, edit sequence, edit rng, edit budget) catch _ { return false }
    if drawn is not none { return true }
  }
}

// Makes just one try, and returns none after a run of bad luck.
pub fn random_question(study: Study, size: Int, edit rng: Rng) -> Question? {
  proved require size >= 1
  claim if result is some(question) { question.size == size and rules.is_fair(study, question) }

  var budget = Budget.new(Int.max_value())
  try_question(study, size, edit rng, edit budget) catch _ { none }
}

fn try_question(study: Study, size: Int, edit rng: Rng, edit budget: Budget) -> Question?
    fails OutOfSteps {
  proved require size >= 1
  claim if succeeds { 0 <= budget.steps_left < old budget.steps_left }
  claim if succeeds and result is some(question) {
    question.size == size and rules.is_fair(study, question)
  }

  var question = List<Alternative>(), sequence = random_sequence(study, edit rng)
  for length in 0..size {
    invariant question.size == length and rules.are_complete(study.features, question)
    invariant budget.steps_left <= old budget.steps_left

    if not lengthen(study, edit question, size, edit sequence, edit rng, edit budget) {
      return none
    }
  }

  question
}

// Tries to add one alternative, and if it's the last, to leave the question fair.
fn lengthen(
  study: Study,
  edit question: Question,
  size: Int,
  edit sequence: List<Int>,
  edit rng: Rng,
  edit budget: Budget,
) -> Bool fails OutOfSteps {
  proved require question.size < size and rules.are_complete(study.features, question)
  proved require has_each_feature(study, sequence)
  claim has_each_feature(study, sequence)
  claim if succeeds { 0 <= budget.steps_left < old budget.steps_left }
  claim if succeeds and result {
    question.size == old question.size + 1
      and rules.are_complete(study.features, question)
      and (question.size < size or rules.is_fair(study, question))
  }

  for _ in 0..patience {
    invariant question.size == old question.size and rules.are_complete(study.features, question)

    alternative = random_alternative(study, edit sequence, edit rng, edit budget) else continue
    budget.spend_on_comparing(1, question.size)

    // A newcomer may take one alternative's place. Otherwise an early one that's very good or very
    // bad would shut out all the rest.
    if question.count(other => not rules.can_share(study, alternative, other)) > 1 { continue }
    if question.find_where(other => not rules.can_share(study, alternative, other)) is some(at) {
      _ = question.remove(at)
      question.push(alternative)
      continue
    }

    question.push(alternative)
    if question.size < size or rules.find_fault(study, question) is none { return true }
    budget.spend_on_comparing(size, size)
    _ = question.swap_remove(rng.below(size))
  }

  false
}

// A feature that's drawn late only gets the levels that fit with those before it, so the order that
// they were listed in mustn't be favored. With nothing forbidden, any order will do.
fn random_sequence(study: Study, edit rng: Rng) -> List<Int> {
  claim has_each_feature(study, result)

  var sequence = List.filled_by(study.features.size, feature => feature)
  if not study.forbidden.is_empty() { rng.shuffle(edit sequence) }
  sequence
}

// Draws the features' levels in this sequence, and returns none if one is left with no level that's
// allowed. That feature then goes first, so that next time the others have to fit with it.
fn random_alternative(
  study: Study,
  edit sequence: List<Int>,
  edit rng: Rng,
  edit budget: Budget,
) -> Alternative? fails OutOfSteps {
  proved require has_each_feature(study, sequence)
  claim has_each_feature(study, sequence)
  claim if succeeds { 0 <= budget.steps_left < old budget.steps_left }
  claim if succeeds and result is some(drawn) { rules.may_be_shown(study, drawn) }

  var alternative = List.filled(study.features.size, no_level)
  for turn in 0..sequence.size {
    // Every feature has a turn, so no `no_level` is left at the end.
    invariant every feature in sequence[..turn] {
      0 <= alternative[feature] < study.features[feature].levels.size
    }

    if not draw_level(study, edit alternative, sequence[turn], edit rng, edit budget) {
      sequence.insert(0, sequence.remove(turn))
      return none
    }
  }

  alternative
}

// Gives the feature a level that fits with those that the alternative has so far, if there is one.
fn draw_level(
  study: Study,
  edit alternative: Alternative,
  feature: Int,
  edit rng: Rng,
  edit budget: Budget,
) -> Bool fails OutOfSteps {
  proved require 0 <= feature < study.features.size and alternative.size == study.features.size
  claim if succeeds { 0 <= budget.steps_left < old budget.steps_left }
  claim alternative == (old alternative).with_item_at(feature, alternative[feature])
  claim if succeeds and result {
    0 <= alternative[feature] < study.features[feature].levels.size
      and rules.is_allowed(study, alternative)
  }

  var untried = List.filled_by(study.features[feature].levels.size, level => level)
  while not untried.is_empty() {
    budget.spend(1)
    alternative[feature] = untried.swap_remove(rng.below(untried.size))
    if not rules.is_forbidden(study, alternative) { return true }
  }

  false
}

spec fn has_each_feature(study: Study, sequence: [Int]) -> Bool {
  (every feature in sequence { 0 <= feature < study.features.size })
    and every feature in 0..study.features.size { sequence.has(feature) }
}
