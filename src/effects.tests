import ./samples { unordered }

fn report(level_counts: [Int], questions: [Question]) -> List<Text> {
  find_confounds(unordered(level_counts).features, questions).map(confound => "{confound}")
}

test "nothing is named when every effect can be measured" {
  expect report([2, 2], [[[0, 0], [1, 1]], [[0, 1], [1, 0]]]).is_empty()
}

test "two features that always change together can't be told apart" {
  expect report([2, 2, 2], [[[0, 0, 0], [1, 1, 0]], [[0, 0, 1], [1, 1, 0]]])
    == ["can't be told apart: a '1' (against '0'), b '1' (against '0')"]
}

test "a feature that only differs between questions isn't measured, however balanced it is" {
  expect report([2, 2], [[[0, 0], [1, 0]], [[0, 1], [1, 1]]])
    == ["no question measures b '1' (against '0')"]
}

test "a first level that's never shown is the one that's named" {
  expect report([3], [[[1], [2]]]) == ["no question measures a '0' (against '1')"]
  expect report([3, 2], [[[1, 0], [2, 1]]]) == [
    "no question measures a '0' (against '1')",
    "can't be told apart: a '2' (against '1'), b '1' (against '0')",
  ]
}

test "two first levels that only come together are the ones that are named" {
  expect report([3, 3], [[[0, 0], [1, 1], [1, 2], [2, 1]]])
    == ["can't be told apart: a '0' (against '1'), b '0' (against '1')"]
}

test "three effects can be entangled though no two of them are" {
  expect report([2, 2, 2], [[[0, 0, 0], [1, 0, 1], [0, 1, 1]]])
    == ["can't be told apart: a '1' (against '0'), b '1' (against '0'), c '1' (against '0')"]
}

test "separate confounds are named separately" {
  expect report([2, 2, 2, 2], [[[0, 0, 0, 0], [1, 0, 1, 0], [1, 1, 1, 1]]]) == [
    "can't be told apart: a '1' (against '0'), c '1' (against '0')",
    "can't be told apart: b '1' (against '0'), d '1' (against '0')",
  ]
}

test "with no questions, nothing is measured, and a feature with one level has no effect" {
  expect report([1, 2], []) == ["no question measures b '1' (against '0')"]
}
