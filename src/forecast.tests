import random { Rng }
import ./cases { ab, ac, forecast_of, guess }
import ./samples { possible_study, unordered }

// It has these features' levels but not their orders, so that any worths will do.
fn random_model(features: [Feature], edit rng: Rng) -> Model {
  study = unordered(features.map(feature => feature.levels.size))
  given = study.features.map(each => guess(each.name, each.levels.map(_ => rng.float() * 2.0)))
  Model.new(study, given)
}

fn check_near(variances: [F64], fresh: [F64]) {
  expect variances.size == fresh.size
  for at, variance in fresh { expect variances[at].is_near(variance, variance * 1e-8) }
}

test "a forecast that's kept up to date matches a fresh one" (seed: Int) {
  var rng = random.new(seed)
  possible = possible_study(edit rng)
  model = random_model(possible.features, edit rng)
  var questions = possible.random_version(6, edit rng)
  var forecast = forecast_of(model, questions)
  for added in possible.random_version(5, edit rng) {
    removed = replace(edit questions[rng.below(6)], added)
    forecast.apply(
      forecast.replacing(model.worths, [removed], [added]) else panic("it makes sense")
    )
  }

  check_near(forecast.variances, forecast_of(model, questions).variances)
}

test "so does one in which several questions are replaced at once" (seed: Int) {
  var rng = random.new(seed)
  possible = possible_study(edit rng)
  model = random_model(possible.features, edit rng)
  questions = possible.random_version(6, edit rng)
  added = possible.random_version(rng.between(0, 3), edit rng)
  change = forecast_of(model, questions).replacing(model.worths, questions[..added.size], added)
    else panic("it makes sense")
  check_near(change.variances, forecast_of(model, added + questions[added.size..]).variances)
}

test "so does one that's extended by more questions, for the pairs that it's given" (seed: Int) {
  var rng = random.new(seed)
  possible = possible_study(edit rng)
  model = random_model(possible.features, edit rng)
  questions = possible.random_version(6, edit rng)
  asked = rng.between(0, 6)
  shorter = forecast_of(model, questions[..asked])
  longer = shorter.extended(model.worths, questions[asked..], model.pairs[1..])
    else panic("it makes sense")
  check_near(longer.variances, forecast_of(model, questions).variances[1..])
}

test "a comparison that would go unmeasured is left with just the prior's variance" {
  model = Model.new(unordered([3]), [])
  forecast = forecast_of(model, [ab, ac], prior: 1e-6)
  change = forecast.replacing(model.worths, [ac], [ab.reversed()]) else panic("it makes sense")
  expect change.variances[0].is_near(2.0, 1e-4) and change.variances[1].is_near(1e6, 1.0)
}

test "removing more information than there is makes no sense" {
  model = Model.new(unordered([3]), [])
  expect forecast_of(model, [ab], prior: 1e-6).replacing(model.worths, [ac], [ab]) is none
}
