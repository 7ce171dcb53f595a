import ./samples { unordered }

test "any number but 0 has an inverse" (number: Residue) {
  for each_number in [number, 1, 2, prime - 2, prime - 1] {
    if each_number != 0 { expect multiply(each_number, inverse(each_number)) == 1 }
  }
}

// Which levels are held fixed decides how the errors are rounded, and which are too extreme.
test "a blind spot's own level is the first that only it changes" {
  spots = BlindSpots.new(unordered([2, 2, 2]).features)
  a = Setting { feature: 0, level: 1 }
  b = Setting { feature: 1, level: 1 }
  c = Setting { feature: 2, level: 1 }
  expect spots.after([[[0, 0, 0], [1, 1, 0]]]).own_levels().sorted() == [a, c]
  expect spots.after([[[0, 0, 0], [1, 1, 1]]]).own_levels().sorted() == [b, c]
}
