import random
import ./samples { ordered, study_of }

// In how many of 100 tries chance finds a question.
fn successes(study: Study, size: Int, step_limit: Int) -> Int {
  var rng = random.new(1), found = 0
  for _ in 0..100 {
    if random_question(study, size, edit rng, step_limit) is not none { found += 1 }
  }

  found
}

test "an alternative that beats all the rest doesn't shut them out" {
  expect successes(ordered([2, 2]), 2, Int.max_value()) == 100
}

test "checking an unfair question counts against the limit" {
  // A quarter of the first tries have just one brand, and so a plainly best price.
  study = study_of([(2, :unordered), (50, :best_first)])
  expect successes(study, 3, 100) == 100
  expect 50 <= successes(study, 3, 0) <= 90
}
