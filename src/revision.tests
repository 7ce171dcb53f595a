import ./samples { study_of, unordered }

test "a new question has to be fair, and the same size" {
  study = unordered([4], [[("a", "3")]])
  revision = Revision.new(study, [[[0], [1]]])
  expect revision.allows(study, 0, [[0], [2]])
  expect not revision.allows(study, 0, [[0], [3]])
  expect not revision.allows(study, 0, [[2], [2]])
  expect not revision.allows(study, 0, [[0], [1], [2]])
}

test "a question can't come in, in any order, until its last copy has gone" {
  study = unordered([4])
  var revision = Revision.new(study, [[[0], [1]], [[1], [0]], [[2], [3]]])
  expect not revision.allows(study, 0, [[3], [2]])
  revision.replace(0, [[0], [2]])
  expect not revision.allows(study, 2, [[0], [1]])
  revision.replace(1, [[0], [3]])
  expect revision.allows(study, 2, [[0], [1]])
  expect not revision.allows(study, 2, [[2], [0]])
  expect revision.version() == [[[0], [2]], [[0], [3]], [[2], [3]]]
}

test "a dull question may only stand where the original had one" {
  study = study_of([(3, :unordered), (3, :best_first)])
  var revision = Revision.new(study, [[[0, 0], [0, 1], [1, 1]], [[0, 0], [1, 1], [2, 2]]])
  dull: Question = [[1, 2], [2, 0], [1, 0]]
  expect not revision.allows(study, 1, dull)
  revision.replace(0, [[0, 1], [1, 1], [2, 2]])
  expect revision.allows(study, 0, dull)
}
