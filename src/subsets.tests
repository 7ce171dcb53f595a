const three: List<Alternative> = [[0], [1], [2]]

// The subsets that are reached, if none is followed that has the `unwanted` alternative.
fn reached(at_least: Int, unwanted: Alternative = []) -> List<List<Alternative>> {
  var walk = Walk.new(three), subsets = List<List<Alternative>>()
  while walk.next() is some(choice) {
    if choice.decided == three.size { subsets.push(choice.kept) }
    larger = walk.branch(choice, at_least) else continue
    if not larger.kept.has(unwanted) { walk.follow(larger) }
  }

  subsets
}

test "each subset is reached once, and keeping an alternative is tried first" {
  expect reached(0) == [three, [[0], [1]], [[0], [2]], [[0]], [[1], [2]], [[1]], [[2]], []]
}

test "a choice that can't keep enough leads nowhere" {
  expect reached(3) == [three, [[0], [1]]]
  expect reached(4) == []
}

test "a choice that isn't followed takes all the larger ones with it" {
  expect reached(0, unwanted: [0]) == [[[1], [2]], [[1]], [[2]], []]
}
