// A version that's being improved. Changes can be tried, scored and taken back.

import ./blemishes { Blemishes }
import ./checked
import ./design { Version }
import ./rules { Alternative, Question }
import ./study { Study }
import ./tally { Tally }

// The place of one level in a version.
pub data Cell { question: Int, alternative: Int, feature: Int }

// How much worse some changes make a version. Blemishes count for more than any imbalance.
pub data Cost { blemishes: Int = 0, imbalance: Int = 0 }

pub Cost is Ordered

pub type Draft {
  pub readonly study: read Study,
  pub readonly questions: Version,
  pub readonly question_count: Int,
  pub readonly question_size: Int,
  // Counts this version.
  own: Tally,
  // Counts this version and all the earlier ones.
  overall: Tally,
  // As of the last `keep`.
  blemishes: Blemishes,
  // The cells changed since the last `keep` or `undo`, with the levels that they had.
  changes: List<(Cell, Int)> = [],
  // How much those changes have raised the imbalance.
  rise: Int = 0,
}
  // No change adds or removes a question or an alternative.
  claim design.has_size(@questions, @question_count, @question_size)
  claim @question_count >= 1 and @question_size >= 2
  // A change may break any rule but this one.
  claim rules.are_well_formed(@study.features, @questions)
  claim every (cell, level) in @changes { @can_hold(cell, level) }
  claim @own.features == @study.features and @overall.features == @study.features
  claim @blemishes.question_count() == @question_count
  // Taking back the changes always leads to fair questions.
  claim rules.are_fair(@study, undone(@questions, @changes))

pub fn Draft.new(study: read Study, take questions: Version, take earlier: Tally) -> Draft {
  proved require questions.size > 0
  proved require every question in questions { question.size == questions[0].size }
  proved require rules.are_fair(study, questions) and earlier.features == study.features
  claim result.study == study and result.is_settled()
  claim result.question_count == old questions.size
  claim result.question_size == old questions[0].size

  var own = Tally.new(study.features), overall = earlier
  for question in questions {
    for alternative in question {
      own.add(alternative)
      overall.add(alternative)
    }
  }

  blemishes = Blemishes.new(study.features, questions)
  (question_count, question_size) = (questions.size, questions[0].size)
  Draft { study, questions, question_count, question_size, own, overall, blemishes }
}

// Returns the version, and the tally for the next one to start from.
pub fn Draft.finish(take self) -> (Version, Tally) {
  proved require @is_settled()
  claim result.0 == old @questions and rules.are_fair(old @study, result.0)
  claim result.1.features == old @study.features

  (@questions, @overall)
}

pub fn Draft.cell_count(self) -> Int {
  claim result >= 0

  checked.multiply(checked.multiply(@question_count, @question_size), @study.features.size)
}

pub fn Draft.alternative_at(self, cell: Cell) -> read Alternative {
  proved require @has_cell(cell)

  @questions[cell.question][cell.alternative]
}

pub fn Draft.level_at(self, cell: Cell) -> Int {
  proved require @has_cell(cell)

  @alternative_at(cell)[cell.feature]
}

pub fn Draft.set(edit self, cell: Cell, level: Int) {
  proved require @can_hold(cell, level)
  claim @questions == with_level(old @questions, cell, level)

  was = @level_at(cell)
  if level == was { return }
  @changes.push((cell, was))
  @write(cell, level)
}

pub fn Draft.set_question(edit self, question: Int, alternatives: Question) {
  proved require 0 <= question < @question_count and alternatives.size == @question_size
  proved require rules.are_complete(@study.features, alternatives)
  claim @questions == (old @questions).with_item_at(question, alternatives)

  for alternative, levels in alternatives {
    invariant @questions == (old @questions).with_item_at(question, @questions[question])
    invariant every at in 0..alternative { @questions[question][at] == alternatives[at] }

    for feature, level in levels {
      invariant every at in 0..alternative { @questions[question][at] == alternatives[at] }
      invariant every at in 0..feature { @questions[question][alternative][at] == levels[at] }

      @set(Cell { question, alternative, feature }, level)
    }
  }
}

// The positions of the questions that have changed since the last `keep` or `undo`.
pub fn Draft.changed_questions(self) -> List<Int> {
  claim every (cell, _) in @changes { result.has(cell.question) }
  claim every at in result { 0 <= at < @question_count }

  var changed = List<Int>()
  for (cell, _) in @changes { changed.push_unique(cell.question) }
  changed
}

// Returns what the changes cost, if that's within the limit and they leave every question fair.
pub fn Draft.cost_within(edit self, limit: Cost) -> Cost? {
  claim if result is not none { rules.are_fair(@study, @questions) }

  // Most changes can be turned down here, even supposing that they'd remove every blemish.
  least = Cost { blemishes: checked.subtract(0, @blemishes.count), imbalance: @rise }
  if least > limit { return none }

  changed = @changed_questions()
  blemishes = @blemishes.rise(@study.features, @questions, changed)
  cost = Cost { blemishes, imbalance: @rise }
  if cost <= limit and changed.all(at => rules.find_fault(@study, @questions[at]) is none) {
    cost
  } else {
    none
  }
}

pub fn Draft.keep(edit self) {
  proved require rules.are_fair(@study, @questions)
  claim @is_settled()

  @blemishes.update(@study.features, @questions, @changed_questions())
  @changes.clear()
  @rise = 0
}

pub fn Draft.undo(edit self) {
  claim @is_settled() and @questions == undone(old @questions, old @changes)

  while @changes.last() is some((cell, level)) {
    decreases @changes.size
    invariant undone(@questions, @changes) == undone(old @questions, old @changes)

    @write(cell, level)
    _ = @changes.pop()
  }
}

// Gives a cell a different level, and records how much that raises the imbalance.
fn Draft.write(edit self, cell: Cell, level: Int) {
  proved require @can_hold(cell, level) and @changes.last() is some(last) and last.0 == cell
  claim @questions == with_level(old @questions, cell, level)
  claim undone(@questions, @changes) == undone(old @questions, @changes)

  edit question = @questions[cell.question]
  was = question[cell.alternative][cell.feature]
  overlap = tally.rise_in_squares(
    question.count(alternative => alternative[cell.feature] == was),
    question.count(alternative => alternative[cell.feature] == level),
  )

  edit alternative = question[cell.alternative]
  @rise = checked.add(@rise, checked.multiply(overlap_weight(alternative.size), overlap))
  @rise = checked.add(@rise, @own.change(alternative, cell.feature, level))
  @rise = checked.add(@rise, @overall.change(alternative, cell.feature, level))
  alternative[cell.feature] = level
}

// A choice says nothing about a feature that's the same in all its alternatives, so levels are
// balanced within each question too. That has to hold its own against the pairs that a cell is in,
// which are one for each other feature, in each of two tallies.
fn overlap_weight(feature_count: Size) -> Int { 2 * (feature_count - 1) }

// For claims.

// Whether every change has been kept or undone.
pub spec fn Draft.is_settled(self) -> Bool { @changes.is_empty() }

pub spec fn Draft.has_cell(self, cell: Cell) -> Bool {
  0 <= cell.question < @question_count
    and 0 <= cell.alternative < @question_size
    and 0 <= cell.feature < @study.features.size
}

pub spec fn Draft.can_hold(self, cell: Cell, level: Int) -> Bool {
  @has_cell(cell) and 0 <= level < @study.features[cell.feature].levels.size
}

// The questions as they were before these changes.
spec fn undone(questions: [Question], changes: [(Cell, Int)]) -> [Question] {
  claim result.size == questions.size
  claim every at, question in questions {
    result[at] == question or any (cell, _) in changes { cell.question == at }
  }

  (cell, level) = changes.last() else return questions
  undone(with_level(questions, cell, level), changes[..changes.size - 1])
}

spec fn with_level(questions: [Question], cell: Cell, level: Int) -> [Question] {
  question = questions.get(cell.question) else return questions
  alternative = question.get(cell.alternative) else return questions
  if not 0 <= cell.feature < alternative.size { return questions }
  questions.with_item_at(
    cell.question,
    question.with_item_at(cell.alternative, alternative.with_item_at(cell.feature, level)),
  )
}
