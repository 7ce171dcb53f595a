import random
import ./ranks { differences, rank_of, settings_of }
import ./samples { possible_study, unordered }

fn measured(level_counts: [Int], questions: [Question]) -> List<Text> {
  study = unordered(level_counts)
  coverage = Coverage.new(study.features, questions)
  comparisons.pairs_of(study)
    .filter(pair => coverage.measures(pair))
    .map(pair => "{comparisons.name_of(study.features, pair)}")
}

test "two levels are compared directly or through others, whatever else is confounded" {
  expect measured([3], [[[0], [1]], [[1], [2]]]).size == 3
  expect measured([4], [[[0], [1]], [[2], [3]]]) == ["a '0' and '1'", "a '2' and '3'"]
  expect measured([2, 2], [[[0, 0], [1, 1]]]).is_empty()
}

test "a level that's never shown can't be compared, even with another like it" {
  expect measured([4], [[[1], [3]]]) == ["a '1' and '3'"]
  expect measured([2], []).is_empty()
}

test "what's measured, and what can be estimated, agree with exact ranks" (seed: Int) {
  var rng = random.new(seed)
  possible = possible_study(edit rng)
  questions = possible.random_version(rng.between(1, 6), edit rng)
  coverage = Coverage.new(possible.features, questions)
  columns = settings_of(possible.features)
  rows = differences(questions, columns)
  rank = rank_of(rows)
  expect coverage.unknowns.size == rank
  expect rank_of(differences(questions, coverage.unknowns)) == rank

  // A comparison is measured if asking it outright would add nothing.
  for pair in rng.sample(comparisons.pairs_of(possible.study()), 3) {
    asked = columns.map(column => {
      if column.feature != pair.feature { return 0 }
      Int(column.level == pair.later) - Int(column.level == pair.earlier)
    })

    expect coverage.measures(pair) == (rank_of(rows + [asked]) == rank)
  }
}
