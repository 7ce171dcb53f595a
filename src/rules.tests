import ./samples { ordered, study_of, unordered }

test "a question needs two alternatives, each with one level of each feature" {
  study = unordered([2, 3])
  expect find_fault(study, []) == :too_few_alternatives
  expect find_fault(study, [[0, 0]]) == :too_few_alternatives
  expect find_fault(study, [[0, 0], [1]]) == :wrong_levels(1)
  expect find_fault(study, [[0, 0], [1, 1, 1]]) == :wrong_levels(1)
  expect find_fault(study, [[2, 0], [1, 1]]) == :wrong_levels(0)
  expect find_fault(study, [[0, -1], [1, 1]]) == :wrong_levels(0)
  expect find_fault(study, [[0, 0], [1, 2]]) is none
}

test "a combination is only forbidden as a whole" {
  study = unordered([2, 2, 2], [[("c", "1"), ("a", "1"), ("b", "0")]])
  expect find_fault(study, [[0, 0, 0], [1, 0, 1]]) == :forbidden(1)
  expect find_fault(study, [[0, 0, 1], [1, 1, 1], [1, 0, 0]]) is none
}

test "an alternative can't appear twice" {
  expect find_fault(unordered([2, 2]), [[0, 1], [1, 0], [0, 1]]) == :repeated(0, 2)
}

test "when all features have an order, every two alternatives are a trade-off" {
  study = ordered([3, 3])
  expect find_fault(study, [[0, 2], [1, 1], [2, 0]]) is none
  expect find_fault(study, [[0, 2], [2, 1], [1, 0]]) == :outclassed(2, 1)

  // A tie on one feature doesn't make it a trade-off.
  expect find_fault(study, [[1, 1], [1, 2]]) == :outclassed(0, 1)
}

test "an order may run either way" {
  study = study_of([(2, :best_first), (2, :worst_first)])
  expect find_fault(study, [[0, 1], [1, 0]]) == :outclassed(0, 1)
  expect find_fault(study, [[0, 0], [1, 1]]) is none
}

test "when a feature has no order, only an alternative that beats all the others is rejected" {
  study = study_of([(2, :unordered), (3, :best_first)])
  expect find_fault(study, [[0, 1], [0, 0], [0, 2]]) == :plainly_best(1)
  expect find_fault(study, [[0, 1], [0, 0], [1, 2]]) is none
  expect find_fault(study, [[0, 0], [1, 2]]) is none
}
