import ./cases { ab, ac, bc }

test "a question is counted in any order, until its last copy is replaced" {
  var asked = Asked.new([ab, bc, ab.reversed()])
  expect (asked.times(ab), asked.times(bc.reversed()), asked.times(ac)) == (2, 1, 0)

  asked.replace(0, bc)
  expect (asked.times(ab), asked.times(bc)) == (1, 2)

  asked.replace(2, ac)
  expect asked.has(ac) and not asked.has(ab)
  expect asked.questions == [bc, bc, ac]
}
