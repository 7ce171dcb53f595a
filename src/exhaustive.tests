import random
import ./samples {
  every_alternative, has_filling, one_allowed_brand, ordered, possible_study, tiny_inputs,
  unordered,
}

test "a study is called impossible exactly when it has no fair question" (seed: Int) {
  var rng = random.new(seed)
  (features, forbidden) = tiny_inputs(edit rng)
  study = Study.new(features, forbidden)
  size = rng.between(2, 4)
  allowed =
    every_alternative(study).filter(alternative => not rules.is_forbidden(study, alternative))

  finding = search(study, size, Int.max_value())
  if allowed.is_empty() {
    expect finding == :all_forbidden
  } else if has_filling(study, [], size, allowed) {
    expect finding is :found(question) and rules.find_fault(study, question) is none
  } else {
    expect finding == :no_fair_question
  }
}

// That a verdict is right is proved. The rest is about reaching one, which isn't.

test "the search finds a question in a possible study of up to eight features" (seed: Int) {
  var rng = random.new(seed)
  possible = possible_study(edit rng)
  study = possible.study()
  expect search(study, possible.question.size, 20_000_000) is :found(question)
    and rules.find_fault(study, question) is none
}

test "the search gives up only when it needs more steps than its limit" {
  // One step for each feature's first level, and then one for the last feature's second.
  study = unordered([2; 12])
  expect search(study, 2, 13) is :found(_)
  expect search(study, 2, 12) fails OutOfSteps {}

  // Each alternative takes a step, and the last eight take one more to compare with those before.
  expect search(unordered([16]), 16, 24) is :found(_)
  expect search(unordered([16]), 16, 23) fails OutOfSteps {}

  // Going through every set of four prices takes 46 steps, and trying the forbidden brand after
  // each of the 15 that aren't full takes one more. Checking the full one takes two.
  expect search(one_allowed_brand(4), 4, 63) == :no_fair_question
  expect search(one_allowed_brand(4), 4, 62) fails OutOfSteps {}
}

test "the search reaches the very last alternatives" {
  // Each of the first eight features has just its last level left.
  var forbidden = List<List<(Text, Text)>>()
  for name in ["a", "b", "c", "d", "e", "f", "g", "h"] {
    for level in ["0", "1"] { forbidden.push([(name, level)]) }
  }

  study = ordered([3; 10], forbidden)
  expect search(study, 3, 1000) is :found(question)
    and question.map(levels => copy levels[7..]) == [[2, 0, 2], [2, 1, 1], [2, 2, 0]]
  expect search(study, 4, 10_000) == :no_fair_question
}
