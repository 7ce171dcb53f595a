import random
import ./samples { ordered, study_of, unordered }

test "an alternative that beats all the rest doesn't shut them out" {
  var rng = random.new(1)
  for _ in 0..100 {
    expect random_question(ordered([2, 2]), 2, edit rng) is not none
  }
}

test "each level that's tried takes a step" (seed: Int) {
  var rng = random.new(seed)
  expect search(unordered([4; 20]), 2, edit rng, 40) is not none
  expect search(unordered([4; 20]), 2, edit rng, 39) is none
}

test "checking an unfair question counts against the limit" {
  // With one brand, the cheapest is always plainly best. Each of the 200 draws tries two levels,
  // and those that fill the question take one more step to check it.
  study = study_of([(1, :unordered), (1000, :best_first)])
  var rng = random.new(1), budget = Budget.new(1000)
  var question: Question = [[0, 0], [0, 1]], sequence: List<Int> = [0, 1]
  expect not lengthen(study, edit question, 3, edit sequence, edit rng, edit budget)
  expect budget.steps_left == 400
}
