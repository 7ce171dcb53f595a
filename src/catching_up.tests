import random
import ./cases { forecast_of }
import ./precision { Model }
import ./recount
import ./samples { possible_study, unordered }
import ./study { Study }
import ./tally { Tally }

// Returns the version that catching up makes, and checks the forecast that it keeps.
fn caught_up(
  study: Study,
  version: Version,
  ceiling: F64,
  allows_blemishes: Bool,
  seed: Int,
) -> Version {
  model = Model.new(study, [])
  var rng = random.new(seed), forecast = forecast_of(model, version)
  var draft = Draft.new(study, version, Tally.new(study.features))
  earlier_spots = BlindSpots.new(study.features)
  lenders: List<Version> = [version]
  max_spots = earlier_spots.after(version).count()
  goal = Goal { ceiling, allows_blemishes, worths: model.worths, lenders, earlier_spots, max_spots }
  catch_up(edit draft, edit forecast, goal, edit rng)
  for at, fresh in forecast_of(model, draft.questions).variances {
    expect forecast.variances[at].is_near(fresh, fresh * 1e-6)
  }

  draft.questions
}

fn largest_variance(study: Study, version: Version) -> F64 {
  forecast_of(Model.new(study, []), version).variances.max() else panic("no comparisons")
}

// The two features only part company in the last question.
const tangled: Version = [
  [[0, 0, 0], [1, 1, 1]],
  [[0, 0, 1], [1, 1, 2]],
  [[0, 0, 2], [1, 1, 0]],
  [[0, 0, 0], [1, 1, 2]],
  [[0, 0, 1], [1, 1, 0]],
  [[0, 0, 2], [1, 1, 1]],
  [[0, 0, 0], [1, 1, 0]],
  [[1, 0, 1], [1, 1, 2]],
]

test "a version is changed until it's under the ceiling, and not if it's there already" {
  study = unordered([2, 2, 3], [[("a", "0"), ("b", "1")]])
  expect largest_variance(study, tangled) > 4.0
  expect largest_variance(study, caught_up(study, tangled, 2.0, false, each(0..10))) <= 2.0
  expect caught_up(study, tangled, 6.0, false, 1) == tangled
}

test "a question is only repeated if that's allowed" {
  // These are all the questions that there are, and only the last two compare both features.
  study = unordered([2, 2])
  version: Version = [
    [[0, 0], [0, 1]],
    [[1, 0], [1, 1]],
    [[0, 0], [1, 0]],
    [[0, 1], [1, 1]],
    [[0, 0], [1, 1]],
    [[0, 1], [1, 0]],
  ]

  expect recount.blemishes(study.features, caught_up(study, version, 0.7, false, 1)) == 0
  expect largest_variance(study, caught_up(study, version, 0.7, true, 1)) <= 0.7
}

test "any lender's questions may be borrowed, but mostly the last one's" {
  study = unordered([4])
  lenders: List<Version> = [[[[0], [1]]], [[[0], [2]]], [[[0], [3]]]]
  var rng = random.new(1), draft = Draft.new(study, lenders[0], Tally.new(study.features))
  var counts = [0; 4]
  for _ in 0..300 {
    borrow(edit draft, lenders, edit rng)
    counts[draft.questions[0][1][0]] += 1
    draft.undo()
  }

  expect counts[1] > 25 and counts[2] > 25 and counts[3] > 150
}

test "catching up never adds to the excess, the blemishes or the blind spots" (seed: Int) {
  var rng = random.new(seed)
  possible = possible_study(edit rng)
  study = possible.study()
  model = Model.new(study, [])
  version = possible.random_version(rng.between(1, 3), edit rng)
  variances = forecast_of(model, version).variances
  ceiling = variances[rng.below(variances.size)]
  after = caught_up(study, version, ceiling, false, seed)
  expect excess_of(forecast_of(model, after).variances, ceiling)
    <= excess_of(variances, ceiling) * 1.000_001 + 1e-6
  expect recount.blemishes(study.features, after) <= recount.blemishes(study.features, version)

  spots = BlindSpots.new(study.features)
  expect spots.after(after).count() <= spots.after(version).count()
}
