// Counts what's best avoided in a version, though a small study may leave no choice: a question
// that's asked twice, and an alternative that's outclassed by another in its question. The rules
// only allow the second where some feature has no order.

import ./rules { Alternative, Question }
import ./study { Feature }

// What has to be remembered of a question.
type Mark { fingerprint: u64, outclassed: Int }

pub type Blemishes {
  marks: List<Mark> = [],
  // How many questions have each fingerprint.
  copies: Map<u64, Int> = Map(),
  // One for each two questions that are the same, and each two alternatives that are no trade-off.
  pub readonly count: Int = 0,
}

pub fn Blemishes.new(features: [Feature], questions: [Question]) -> Blemishes {
  proved require rules.are_well_formed(features, questions)

  var blemishes = Blemishes {}
  for question in questions {
    mark = mark_of(features, question)
    blemishes.marks.push(mark)
    blemishes.add(mark)
  }

  blemishes
}

// Takes note of what the questions at these positions have become.
pub fn Blemishes.update(edit self, features: [Feature], questions: [Question], changed: [Int]) {
  proved require rules.are_well_formed(features, questions)

  for at in changed { @replace_mark(at, mark_of(features, questions[at])) }
}

// Says how much `update` would raise the count, and leaves it as it was.
pub fn Blemishes.rise(
  edit self,
  features: [Feature],
  questions: [Question],
  changed: [Int],
) -> Int {
  proved require rules.are_well_formed(features, questions)

  count_before = @count
  marks_before = changed.map(at => @marks[at])
  @update(features, questions, changed)
  rise = @count - count_before
  for index, at in changed { @replace_mark(at, marks_before[index]) }
  rise
}

fn Blemishes.replace_mark(edit self, at: Int, mark: Mark) {
  @remove(replace(edit @marks[at], mark))
  @add(mark)
}

fn Blemishes.add(edit self, mark: Mark) {
  edit copies = @copies.get_or_insert(mark.fingerprint, 0)
  @count += mark.outclassed + copies
  copies += 1
}

fn Blemishes.remove(edit self, mark: Mark) {
  edit copies = @copies.get(mark.fingerprint) else panic("each mark was added")
  copies -= 1
  @count -= mark.outclassed + copies
  if copies == 0 { _ = @copies.swap_remove(mark.fingerprint) }
}

// The fingerprint is a sum, so that it ignores the order of the alternatives. If two questions
// shared one by chance, they'd just be kept out of the same version.
fn mark_of(features: [Feature], question: [Alternative]) -> Mark {
  proved require rules.are_complete(features, question)

  var fingerprint: u64 = 0, outclassed = 0
  for at, first in question {
    fingerprint = fingerprint +% hash(first)
    outclassed += question[..at].count(second => {
      rules.outclasses(features, first, second) or rules.outclasses(features, second, first)
    })
  }

  Mark { fingerprint, outclassed }
}

fn hash(alternative: [Int]) -> u64 {
  var state: u64 = 1
  for level in alternative {
    state = (state +% u64(level)) *% 0x9e37_79b9_7f4a_7c15
    state = (state ^ (state >> 32)) *% 0xbf58_476d_1ce4_e5b9
    state ^= state >> 29
  }

  state
}
