// A version that can say quickly how often it asks a question. The order of a question's
// alternatives makes no difference.

import ./design { Version }
import ./rules { Question }

pub type Asked {
  pub readonly questions: Version,
  // How often each question is asked, with its alternatives sorted.
  copies: Map<Question, Int>,
}
  claim every sorted: Question {
    (@copies.get(sorted) else 0) == times_asked(@questions, sorted)
  }

pub fn Asked.new(take questions: Version) -> Asked {
  claim result.questions == old questions

  var copies = Map<Question, Int>()
  for question in questions { copies.increment(question.sorted()) }

  Asked { questions, copies }
}

pub fn Asked.times(self, question: Question) -> Int {
  claim result == times_asked(@questions, question.sorted())

  @copies.get(question.sorted()) else 0
}

pub fn Asked.has(self, question: Question) -> Bool { @times(question) > 0 }

pub fn Asked.replace(edit self, at: Int, take question: Question) {
  proved require 0 <= at < @questions.size
  claim @questions == (old @questions).with_item_at(at, old question)

  gone = @questions[at].sorted()

  // The question that goes was counted, so it has an entry.
  prove times_asked(@questions, gone) >= 1
  edit left = @copies.get(gone) else never
  left -= 1
  if left == 0 { _ = @copies.swap_remove(gone) }
  @copies.increment(question.sorted())
  @questions[at] = question
}

// For claims.

pub spec fn times_asked(questions: [Question], sorted: Question) -> Int {
  questions.count(question => question.sorted() == sorted)
}
