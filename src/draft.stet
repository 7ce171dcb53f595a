// A version that's being improved. Changes can be tried, scored and taken back.

import ./blemishes { Blemishes }
import ./design { Version }
import ./rules { Alternative, Question }
import ./study { Study }
import ./tally { Tally }

// The place of one level in a version.
pub data Cell { question: Int, alternative: Int, feature: Int }

// How much worse some changes make a version. Blemishes count for more than any imbalance.
pub data Cost { blemishes: Int = 0, imbalance: Int = 0 }

pub Cost is Ordered

pub type Draft {
  pub readonly study: read Study,
  pub readonly questions: Version,
  pub readonly question_count: Int,
  pub readonly question_size: Int,
  // Counts this version.
  own: Tally,
  // Counts this version and all the earlier ones.
  overall: Tally,
  // As of the last `keep`.
  blemishes: Blemishes,
  // The cells changed since the last `keep` or `undo`, with the levels that they had.
  changes: List<(Cell, Int)> = [],
  // How much those changes have raised the imbalance.
  rise: Int = 0,
}
  // No change adds or removes a question or an alternative.
  claim design.has_size(@questions, @question_count, @question_size)

pub fn Draft.new(study: read Study, take questions: Version, take earlier: Tally) -> Draft {
  proved require questions.size > 0
  proved require every question in questions { question.size == questions[0].size }
  claim result.question_count == old questions.size
  claim result.question_size == old questions[0].size

  var own = Tally.new(study.features), overall = earlier
  for question in questions {
    for alternative in question {
      own.add(alternative)
      overall.add(alternative)
    }
  }

  blemishes = Blemishes.new(study.features, questions)
  (question_count, question_size) = (questions.size, questions[0].size)
  Draft { study, questions, question_count, question_size, own, overall, blemishes }
}

// Returns the version, and the tally for the next one to start from.
pub fn Draft.finish(take self) -> (Version, Tally) { (@questions, @overall) }

pub fn Draft.cell_count(self) -> Int { @question_count * @question_size * @study.features.size }

pub fn Draft.alternative_at(self, cell: Cell) -> read Alternative {
  @questions[cell.question][cell.alternative]
}

pub fn Draft.level_at(self, cell: Cell) -> Int { @alternative_at(cell)[cell.feature] }

pub fn Draft.set(edit self, cell: Cell, level: Int) {
  was = @level_at(cell)
  if level == was { return }
  @changes.push((cell, was))
  @rise += @write(cell, level)
}

pub fn Draft.set_question(edit self, question: Int, alternatives: Question) {
  for alternative, levels in alternatives {
    for feature, level in levels { @set(Cell { question, alternative, feature }, level) }
  }
}

// The positions of the questions that have changed since the last `keep` or `undo`.
pub fn Draft.changed_questions(self) -> List<Int> {
  var changed = List<Int>()
  for (cell, _) in @changes { changed.push_unique(cell.question) }
  changed
}

// Returns what the changes cost, if that's within the limit and they leave every question fair.
pub fn Draft.cost_within(edit self, limit: Cost) -> Cost? {
  // Most changes can be turned down here, even supposing that they'd remove every blemish.
  if (Cost { blemishes: -@blemishes.count, imbalance: @rise }) > limit { return none }

  changed = @changed_questions()
  blemishes = @blemishes.rise(@study.features, @questions, changed)
  cost = Cost { blemishes, imbalance: @rise }
  if cost <= limit and changed.all(at => rules.find_fault(@study, @questions[at]) is none) {
    cost
  } else {
    none
  }
}

pub fn Draft.keep(edit self) {
  @blemishes.update(@study.features, @questions, @changed_questions())
  @changes.clear()
  @rise = 0
}

pub fn Draft.undo(edit self) {
  while @changes.pop() is some((cell, level)) { @rise += @write(cell, level) }
}

// Gives a cell a different level, and returns how much that raises the imbalance.
fn Draft.write(edit self, cell: Cell, level: Int) -> Int {
  edit question = @questions[cell.question]
  was = question[cell.alternative][cell.feature]
  overlap = tally.rise_in_squares(
    question.count(alternative => alternative[cell.feature] == was),
    question.count(alternative => alternative[cell.feature] == level),
  )

  edit alternative = question[cell.alternative]
  rise = overlap_weight(alternative.size) * overlap
    + @own.change(alternative, cell.feature, level)
    + @overall.change(alternative, cell.feature, level)

  alternative[cell.feature] = level
  rise
}

// A choice says nothing about a feature that's the same in all its alternatives, so levels are
// balanced within each question too. That has to hold its own against the pairs that a cell is in,
// which are one for each other feature, in each of two tallies.
fn overlap_weight(feature_count: Int) -> Int { 2 * (feature_count - 1) }
