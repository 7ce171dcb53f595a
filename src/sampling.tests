import random
import ./samples { one_allowed_brand, ordered, unordered }

test "an alternative that beats all the rest doesn't shut them out" {
  var rng = random.new(1)
  for _ in 0..100 {
    expect random_question(ordered([2, 2]), 2, edit rng) is not none
  }
}

test "each level that's tried takes a step" (seed: Int) {
  var rng = random.new(seed)
  expect search(unordered([4; 20]), 2, edit rng, 40) is not none
  expect search(unordered([4; 20]), 2, edit rng, 39) is none
}

test "checking an unfair question counts against the limit" {
  // Each of the 200 draws takes a step for each of its two levels, and one more to check the full
  // question. With this seed, 106 of them try the forbidden brand first.
  study = one_allowed_brand(1000)
  var rng = random.new(1), budget = Budget.new(1000)
  var question: Question = [[0, 0], [0, 1]], sequence: List<Int> = [0, 1]
  expect not lengthen(study, edit question, 3, edit sequence, edit rng, edit budget)
  expect budget.steps_left == 1000 - 200 * 3 - 106
}
