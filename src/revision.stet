// A version whose questions may be replaced, but never so as to make it unfair or duller.

import ./asked { Asked, times_asked }
import ./design { Version }
import ./rules { Question }
import ./study { Feature, Study }

pub type Revision {
  pub readonly current: Asked,
  pub readonly original: Version,
  pub readonly study: ProofOnly<Study>,
}
  claim rules.are_fair(@study, @current.questions) and rules.are_fair(@study, @original)
  claim has_same_shape(@current.questions, @original)
    and has_no_new_repeat(@current.questions, @original)
  // A question is only dull where the original was.
  claim every at, question in @current.questions {
    is_dull(@study.features, @original[at]) or not is_dull(@study.features, question)
  }

pub fn Revision.new(study: Study, questions: Version) -> Revision {
  proved require rules.are_fair(study, questions)
  claim result.study == study
    and result.original == questions
    and result.current.questions == questions

  Revision { current: Asked.new(questions), original: questions, study: proof_only(study) }
}

// Whether this question may take the place of the one at that position.
pub fn Revision.allows(self, study: Study, at: Int, question: Question) -> Bool {
  proved require study == @study and 0 <= at < @current.questions.size
  claim result == @can_take(at, question)

  question.size == @current.questions[at].size
    and rules.find_fault(study, question) is none
    and (not has_outclassed(study.features, question)
      or has_outclassed(study.features, @original[at]))
    and not @current.has(question)
}

pub fn Revision.replace(edit self, at: Int, take question: Question) {
  proved require 0 <= at < @current.questions.size and @can_take(at, question)
  claim @current.questions == (old @current.questions).with_item_at(at, old question)

  @current.replace(at, question)
}

// Returns the version as it now is.
pub fn Revision.version(self) -> Version {
  claim rules.are_fair(@study, result) and is_no_duller(@study.features, result, @original)

  @current.questions
}

fn has_outclassed(features: [Feature], question: Question) -> Bool {
  proved require rules.are_complete(features, question)
  claim result == is_dull(features, question)

  for i, first in question {
    for j, second in question {
      if i != j and rules.outclasses(features, first, second) { return true }
    }
  }

  false
}

// For claims.

pub spec fn Revision.can_take(self, at: Int, question: Question) -> Bool {
  0 <= at < @current.questions.size
    and question.size == @current.questions[at].size
    and rules.is_fair(@study, question)
    and (is_dull(@study.features, @original[at]) or not is_dull(@study.features, question))
    and times_asked(@current.questions, question.sorted()) == 0
}

// It has the same shape, no more repeats of any question, and no more dull questions.
pub spec fn is_no_duller(features: [Feature], questions: [Question], original: [Question]) -> Bool {
  has_same_shape(questions, original)
    and has_no_new_repeat(questions, original)
    and questions.count(question => is_dull(features, question))
      <= original.count(question => is_dull(features, question))
}

spec fn has_same_shape(questions: [Question], original: [Question]) -> Bool {
  questions.size == original.size
    and every at, question in questions { question.size == original[at].size }
}

spec fn has_no_new_repeat(questions: [Question], original: [Question]) -> Bool {
  every sorted: Question {
    times_asked(questions, sorted) <= max(1, times_asked(original, sorted))
  }
}

// Whether one alternative is at least as good as another on every feature.
spec fn is_dull(features: [Feature], question: Question) -> Bool {
  any i, first in question {
    any j, second in question { i != j and rules.is_as_good(features, first, second) }
  }
}
