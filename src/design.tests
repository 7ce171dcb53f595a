import ./samples { ordered, unordered }

test "levels and pairs are counted over all the versions" {
  design = Design.review(unordered([2, 3]), [
    [[[0, 0], [1, 1]], [[0, 1], [1, 1], [1, 0]]],
    [[[0, 0], [0, 1]]],
  ])

  expect design.level_counts == [[4, 3], [3, 4, 0]]
  expect design.pair_counts[0][1] == [[2, 2, 0], [1, 2, 0]]
  expect design.pair_counts[1][0] == [[2, 1], [2, 2], [0, 0]]
  expect design.pair_counts[0][0] == [[4, 0], [0, 3]]
}

test "with no questions, every count is 0" {
  design = Design.review(unordered([2, 1]), [])
  expect design.level_counts == [[0, 0], [0]]
  expect design.pair_counts[0][1] == [[0], [0]]
}

test "effects are told apart by all the versions together" {
  study = unordered([2, 2])
  first: Version = [[[0, 0], [1, 1]]]
  second: Version = [[[0, 1], [1, 0]]]
  expect Design.review(study, [first]).confounds is [:entangled(_)]
  expect Design.review(study, [first, second]).confounds.is_empty()
}

test "a question that breaks a rule is refused, with its position" {
  fair: Question = [[0, 1], [1, 0]]
  expect Design.review(ordered([2, 2]), [
    [fair],
    [fair, fair, [[1, 1], [0, 1]]],
  ]) fails UnfairQuestion { version: 1, question: 2, fault: :outclassed(1, 0) }
  expect "{UnfairQuestion { version: 1, question: 2, fault: :forbidden(0) }}"
    == "in question 2 of version 1, alternative 0 has a forbidden combination"
}
