import random
import ./covariance { Information }
import ./coverage
import ./samples { possible_study, unordered }

fn forecast_of(features: [Feature], worths: Worths, questions: [Question], prior: F64) -> Forecast {
  unknowns = coverage.all_but_baselines(
    features.map(feature => List.filled_by(feature.levels.size, level => level))
  )

  covariance = Information.new(features, worths, unknowns, [questions], 1, prior).covariance()
    else panic("it has an inverse")
  Forecast.new(features, covariance, unknowns, comparisons.pairs_of(study.Study.new(features)))
}

test "a forecast that's kept up to date matches a fresh one" (seed: Int) {
  var rng = random.new(seed)
  possible = possible_study(edit rng)
  worths = possible.features.map(feature => feature.levels.map(_ => rng.float() * 2.0))
  var questions = possible.random_version(6, edit rng)
  var forecast = forecast_of(possible.features, worths, questions, 0.001)
  for added in possible.random_version(5, edit rng) {
    removed = replace(edit questions[rng.below(6)], added)
    forecast.apply(forecast.replacing(worths, removed, added) else panic("it makes sense"))
  }

  for at, fresh in forecast_of(possible.features, worths, questions, 0.001).variances {
    expect forecast.variances[at].is_near(fresh, fresh * 1e-8)
  }
}

test "so does one in which several questions are replaced at once" (seed: Int) {
  var rng = random.new(seed)
  possible = possible_study(edit rng)
  worths = possible.features.map(feature => feature.levels.map(_ => rng.float() * 2.0))
  questions = possible.random_version(6, edit rng)
  added = possible.random_version(rng.between(0, 3), edit rng)
  change = forecast_of(possible.features, worths, questions, 0.001)
      .replacing_all(worths, questions[..added.size], added)
    else panic("it makes sense")
  for at, fresh in forecast_of(
    possible.features,
    worths,
    added + questions[added.size..],
    0.001,
  ).variances {
    expect change.variances[at].is_near(fresh, fresh * 1e-8)
  }
}

test "so does one that's extended by more questions, for the pairs that it's given" (seed: Int) {
  var rng = random.new(seed)
  possible = possible_study(edit rng)
  worths = possible.features.map(feature => feature.levels.map(_ => rng.float() * 2.0))
  questions = possible.random_version(6, edit rng)
  asked = rng.between(0, 6)
  pairs = comparisons.pairs_of(study.Study.new(possible.features))
  longer = forecast_of(possible.features, worths, questions[..asked], 0.001)
      .extended(worths, questions[asked..], pairs[1..])
    else panic("it makes sense")
  expect longer.variances.size == pairs.size - 1
  for at, fresh in forecast_of(possible.features, worths, questions, 0.001).variances[1..] {
    expect longer.variances[at].is_near(fresh, fresh * 1e-8)
  }
}

test "a comparison that would go unmeasured is left with just the prior's variance" {
  worths: Worths = [[0.0, 0.0, 0.0]]
  forecast = forecast_of(unordered([3]).features, worths, [[[0], [1]], [[0], [2]]], 1e-6)
  change = forecast.replacing(worths, [[0], [2]], [[1], [0]]) else panic("it makes sense")
  expect change.variances[0].is_near(2.0, 1e-4) and change.variances[1].is_near(1e6, 1.0)
}

test "removing more information than there is makes no sense" {
  worths: Worths = [[0.0, 0.0, 0.0]]
  forecast = forecast_of(unordered([3]).features, worths, [[[0], [1]]], 1e-6)
  expect forecast.replacing(worths, [[0], [2]], [[0], [1]]) is none
}
