// Changes questions at random, and keeps the changes that are forecast to lower the largest errors.

import random { Rng }
import ./coverage
import ./outlook { Outlook }
import ./precision { Model }
import ./revision { Revision }
import ./rules { Question }
import ./sampling
import ./study { Study }

// Tries one change for each alternative. `levels` has those that each feature may use.
pub fn climb(
  edit revision: Revision,
  edit outlook: Outlook,
  model: Model,
  levels: [List<Int>],
  edit rng: Rng,
) {
  proved require revision.study == model.study and outlook.features == model.study.features
  proved require coverage.are_levels_of(model.study.features, levels)
  claim revision.study == model.study and outlook.features == model.study.features
  claim revision.original == old revision.original

  for at in 0..revision.original.size {
    for alternative in 0..revision.original[at].size {
      question = varied(model.study, levels, revision.current.questions[at], alternative, edit rng)
        else continue
      if not revision.allows(model.study, at, question) { continue }

      if outlook.try_replacing(model.worths, revision.current.questions[at..at + 1], [question]) {
        revision.replace(at, question)
      }
    }
  }
}

// Usually this question with a few of one alternative's levels changed. It may not be fair.
fn varied(
  study: Study,
  levels: [List<Int>],
  question: Question,
  alternative: Int,
  edit rng: Rng,
) -> Question? {
  proved require coverage.are_levels_of(study.features, levels)
  proved require rules.are_complete(study.features, question) and 0 <= alternative < question.size

  // In a cramped study, no small change leads from one fair question to another.
  if rng.below(50) == 0 {
    fresh = try sampling.random_question(study, question.size, edit rng)
    is_usable = fresh.all(each => every feature, level in each { levels[feature].has(level) })
    return if is_usable { fresh } else { none }
  }

  var changed = copy question
  for _ in 0..rng.between(1, 3) {
    feature = rng.below(levels.size)
    other = rng.below(question.size)
    if other == alternative or rng.below(2) == 0 {
      changed[alternative][feature] = try rng.choice(levels[feature])
    } else {
      level = changed[other][feature]
      changed[other][feature] = replace(edit changed[alternative][feature], level)
    }
  }

  changed
}
