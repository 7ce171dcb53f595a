import random
import ./samples {
  every_alternative, has_filling, one_allowed_brand, possible_study, tiny_inputs, unordered,
}

fn filled(
  study: Study,
  kept: Question,
  ideals: [Alternative],
  steps: Int,
  asked: [Question] = [],
) -> Question? {
  var rng = random.new(1), budget = Budget.new(steps)
  fill(study, kept, ideals, Asked.new(asked), edit rng, edit budget)
}

test "a question is filled exactly when it can be" (seed: Int) {
  var rng = random.new(seed)
  (features, forbidden) = tiny_inputs(edit rng)
  tiny = Study.new(features, forbidden)
  all = every_alternative(tiny)
  kept = rng.sample(all, min(all.size, rng.between(1, 2)))
  ideals = List.filled_by(rng.between(0, 3), _ => all[rng.below(all.size)])
  size = kept.size + ideals.size
  if filled(tiny, kept, ideals, Int.max_value()) is some(question) {
    expect question.size == size and question[..kept.size] == kept
    expect rules.find_fault(tiny, question) is none
  } else {
    expect not has_filling(tiny, kept, size, all)
  }
}

test "a possible question of up to eight features is filled from one alternative" (seed: Int) {
  var rng = random.new(seed)
  possible = possible_study(edit rng)
  first = possible.question[0]
  ideals = List.filled(possible.question.size - 1, first)
  expect filled(possible.study(), [first], ideals, 20_000_000) is not none
}

test "an alternative that's plainly best in any company is noticed at once" {
  expect filled(one_allowed_brand(100), [[0, 0]], List.filled(30, [0, 50]), 4) is none
  expect filled(one_allowed_brand(100), [[0, 0]], List.filled(30, [0, 50]), 3) fails OutOfSteps {}
}

test "a question that's been asked is only returned if no other is found" {
  four = unordered([4])
  expect filled(four, [[0]], [[1]], 100, [[[0], [1]], [[0], [2]]]) == [[0], [3]]
  expect filled(four, [[0]], [[1]], 100, [[[0], [1]], [[0], [2]], [[0], [3]]]) is not none
  expect filled(four, [[0]], [[1]], 5, [[[0], [1]]]) == [[0], [1]]
}
