import ./samples { unordered }

// A and B are compared this many times, and so are B and C.
fn chain(first: Size, second: Size) -> List<Version> {
  [
    List<List<List<Int>>>.filled(first, [[0], [1]])
      + List<List<List<Int>>>.filled(second, [[1], [2]]),
  ]
}

test "an error of 1.25 times the unimproved one is the most that passes" {
  model = Model.new(unordered([3]), [])
  expect is_precise_enough(model, chain(17, 16), chain(25, 25))
  expect not is_precise_enough(model, chain(15, 16), chain(25, 25))
}

test "a comparison may only be lost if the unimproved questions lack one too" {
  model = Model.new(unordered([3]), [])
  expect not is_precise_enough(model, chain(99, 0), chain(1, 1))
  expect is_precise_enough(model, chain(1, 0), chain(0, 99))
}
