// Counts what's best avoided in a version, though a small study may leave no choice: a question
// that's asked twice, and an alternative that's outclassed by another in its question. The rules
// only allow the second where a feature with several levels has no order.

import ./checked
import ./rules { Alternative, Question }
import ./study { Feature }

// What has to be remembered of a question.
type Mark { fingerprint: u64, outclassed: Int }

pub type Blemishes {
  marks: List<Mark> = [],
  // How many questions have each fingerprint.
  copies: Map<u64, Int> = Map(),
  // One for each two questions that are the same, and each two alternatives that are no trade-off.
  pub readonly count: Int = 0,
}
  claim every fingerprint: u64 {
    (@copies.get(fingerprint) else 0) == @marks.count(mark => mark.fingerprint == fingerprint)
  }

pub fn Blemishes.new(features: [Feature], questions: [Question]) -> Blemishes {
  proved require rules.are_well_formed(features, questions)
  claim result.question_count() == questions.size

  var blemishes = Blemishes {}
  for question in questions { blemishes.push_mark(mark_of(features, question)) }
  blemishes
}

pub spec fn Blemishes.question_count(self) -> Int { @marks.size }

// Takes note of what the questions at these positions have become.
pub fn Blemishes.update(edit self, features: [Feature], questions: [Question], changed: [Int]) {
  proved require rules.are_well_formed(features, questions) and questions.size == @question_count()
  proved require every at in changed { 0 <= at < questions.size }
  claim @question_count() == questions.size

  for at in changed { @replace_mark(at, mark_of(features, questions[at])) }
}

// Says how much `update` would raise the count, and leaves it as it was.
pub fn Blemishes.rise(
  edit self,
  features: [Feature],
  questions: [Question],
  changed: [Int],
) -> Int {
  proved require rules.are_well_formed(features, questions) and questions.size == @question_count()
  proved require every at in changed { 0 <= at < questions.size }
  claim @question_count() == questions.size

  count_before = @count
  marks_before = changed.map(at => @marks[at])
  @update(features, questions, changed)
  rise = checked.subtract(@count, count_before)
  for index, at in changed { @replace_mark(at, marks_before[index]) }
  rise
}

fn Blemishes.push_mark(edit self, mark: Mark) {
  @marks.push(mark)
  @count = checked.add(@count, add_copy(edit @copies, mark))
}

fn Blemishes.replace_mark(edit self, at: Int, mark: Mark) {
  proved require 0 <= at < @marks.size

  @count = checked.subtract(@count, remove_copy(edit @copies, replace(edit @marks[at], mark)))
  @count = checked.add(@count, add_copy(edit @copies, mark))
}

// Returns how many blemishes the question brings.
fn add_copy(edit copies: Map<u64, Int>, mark: Mark) -> Int {
  edit same = copies.get_or_insert(mark.fingerprint, 0)
  brought = checked.add(mark.outclassed, same)
  checked.increment(edit same)
  brought
}

// Returns how many blemishes go with the question.
fn remove_copy(edit copies: Map<u64, Int>, mark: Mark) -> Int {
  proved require copies.has(mark.fingerprint)

  edit same = copies.get(mark.fingerprint) else never
  checked.decrement(edit same)
  gone = checked.add(mark.outclassed, same)
  if same == 0 { _ = copies.swap_remove(mark.fingerprint) }
  gone
}

// The fingerprint is a sum, so that it ignores the order of the alternatives. If two questions
// shared one by chance, they'd just be kept out of the same version.
fn mark_of(features: [Feature], question: [Alternative]) -> Mark {
  proved require rules.are_complete(features, question)

  var fingerprint: u64 = 0, outclassed = 0
  for at, first in question {
    fingerprint = fingerprint +% hash(first)
    pairs = question[..at].count(second => {
      rules.outclasses(features, first, second) or rules.outclasses(features, second, first)
    })

    outclassed = checked.add(outclassed, pairs)
  }

  Mark { fingerprint, outclassed }
}

fn hash(alternative: [Int]) -> u64 {
  proved require every level in alternative { level >= 0 }

  var state: u64 = 1
  for level in alternative {
    state = (state +% u64(level)) *% 0x9e37_79b9_7f4a_7c15
    state = (state ^ (state >> 32)) *% 0xbf58_476d_1ce4_e5b9
    state ^= state >> 29
  }

  state
}
