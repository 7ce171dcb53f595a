import random
import ./samples { tiny_inputs }

fn every_alternative(study: Study) -> List<Alternative> {
  var alternatives: List<Alternative> = [[]]
  for feature in study.features {
    alternatives = alternatives.flat_map(start => {
      List.filled_by(feature.levels.size, level => start + [level])
    })
  }

  alternatives
}

// Tries every way to fill the question from the rest, with no shortcuts.
fn can_fill(study: Study, question: Question, size: Int, rest: [Alternative]) -> Bool {
  if question.size == size { return rules.find_fault(study, question) is none }
  any at, next in rest { can_fill(study, question + [next], size, rest[at + 1..]) }
}

test "a study is called impossible exactly when it has no fair question" (seed: Int) {
  var rng = random.new(seed)
  (features, forbidden) = tiny_inputs(edit rng)
  study = Study.new(features, forbidden)
  size = rng.between(2, 4)
  allowed =
    every_alternative(study).filter(alternative => not rules.is_forbidden(study, alternative))

  finding = search(study, size, Int.max_value())
  if allowed.is_empty() {
    expect finding == :all_forbidden
  } else if can_fill(study, [], size, allowed) {
    expect finding is :found(question) and rules.find_fault(study, question) is none
  } else {
    expect finding == :no_fair_question
  }
}
