import random
import ./cases { brands }
import ./samples { possible_study }
import ./textbook { random_guesses }

test "each respondent adds the next version's answers" {
  design = brands(3, [[], [[[1], [2]]], [[[1], [2]]], [[[0], [1]]]])
  model = Model.new(design.study, [])
  var turnout = Turnout.new(model)
  root_two = (2.0).sqrt()
  expected: List<List<F64?>> = [
    [none, none, none],
    [none, none, 2.0],
    [none, none, root_two],
    [2.0, (6.0).sqrt(), root_two],
  ]
  for errors in expected { expect turnout.next(model, design.versions) == errors }
}

test "the errors and refusals are exactly those that the model gives for each number" (seed: Int) {
  var rng = random.new(seed)
  possible = possible_study(edit rng)
  versions = List.filled_by(8, _ => possible.random_version(rng.below(4), edit rng))
  model = Model.new(possible.study(), random_guesses(possible.features, each(1.0, 10.0), edit rng))
  var turnout = Turnout.new(model)
  for respondents in 1..=versions.size {
    fresh: List<F64?>? = model.errors(versions, respondents) catch _ { none }
    expect turnout.next(model, versions) == fresh
  }
}
