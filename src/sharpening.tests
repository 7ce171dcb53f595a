import ./cases {
  apartment_plan, apartments, brands, even, extreme_guesses, guess, lopsided_design, milder, plans,
  price_and_brand, ragged,
}
import ./drawing { Plan }
import ./respondents { needed }
import ./recount { dull_count }
import ./rules { Question }
import ./sampling
import ./samples { possible_study, unordered }
import ./textbook { random_guesses }

fn repeats_in(version: Version) -> Int {
  version.size - Set.of(version.map(question => question.sorted())).size
}

fn errors_with(design: Design, respondents: Int, given: [Guess]) -> List<F64?> {
  precision.standard_errors(design, respondents, given).map(error => error.value)
}

// However few versions are answered, nothing is lost, and no target needs more respondents.
fn check_every_number(design: Design, sharp: Design, given: [Guess]) {
  for respondents in 1..=design.versions.size {
    before = errors_with(design, respondents, given) catch :too_extreme { continue }
    after = errors_with(sharp, respondents, given)
    target = precision.largest(before)
    for at, error in before {
      if error is not none { expect after[at] is some(value) and value <= target }
    }

    count = needed(design, target, given) catch _ { continue }
    if count <= design.versions.size { expect needed(sharp, target, given) <= count }
  }
}

test "the apartments need far fewer respondents once they're sharpened" {
  design = drawing.draw(apartments(), apartment_plan)
  given = [guess("rent", [0.0, -1.0, -2.0]), guess("size", [0.0, 1.0, 2.0])]
  expect needed(design, 0.1, given) == 248
  sharp = sharpen(design, 1, given, 200)
  expect needed(sharp, 0.1, given) <= 155
  check_every_number(design, sharp, given)
  expect sharpen(design, 1, given, 0).versions == design.versions
}

test "the plans need far fewer too, with no dull questions and a report of their own" {
  sharp = sharpen(plans(), 1, [], 200)
  expect needed(sharp, 0.1, []) <= 140
  check_every_number(plans(), sharp, [])
  for version in sharp.versions {
    expect repeats_in(version) == 0 and dull_count(sharp.study.features, version) == 0
  }

  expect Design.review(sharp.study, sharp.versions) == sharp
}

test "the seed decides the questions" {
  design = drawing.draw(apartments(), apartment_plan)
  expect sharpen(design, 1, [], 3).versions == sharpen(design, 1, [], 3).versions
  expect sharpen(design, 1, [], 3).versions != sharpen(design, 2, [], 3).versions
}

test "a negative effort is refused, and so are bad or extreme guesses with any effort" {
  expect sharpen(price_and_brand(), 1, [], -1) fails :negative_effort

  effort = each(0, 1)
  expect sharpen(price_and_brand(), 1, [guess("price", [0.0])], effort) fails BadGuess {
    feature: "price",
    fault: :wrong_count(2),
  }

  version: Version = [[[0, 0, 0, 0], [0, 0, 0, 1]], [[0, 0, 0, 0], [1, 1, 1, 0]]]
  given = extreme_guesses()
  expect sharpen(
    Design.review(unordered([2, 2, 2, 2]), [version]),
    1,
    given,
    effort,
  ) fails :too_extreme
}

test "a design that can't be bettered, or measures nothing, comes back unchanged" {
  perfect: Version = [[[0], [1]], [[2], [1]], [[0], [2]]]
  designs: List<List<Version>> = [[perfect], [[], []], []]
  for versions in designs {
    expect sharpen(brands(3, versions), 1, [], 20).versions == versions
  }
}

test "a design with confounds is sharpened for what it measures" {
  // The first two features always change together, and the third hardly changes at all.
  tied: Question = [[0, 0, 0], [1, 1, 0]]
  design = Design.review(unordered([2, 2, 2]), [[tied, tied, tied, [[0, 0, 0], [1, 1, 1]]]])
  errors = precision.standard_errors(sharpen(design, 1, [], 200), 1, [])
  expect errors[2].value == 1.0
}

test "a design is sharpened even if its guesses are nearly too extreme" {
  study = unordered([2, 2, 2, 2])
  design = drawing.draw(study, Plan { versions: 1, questions: 8, alternatives: 2, seed: 1 })
  given = study.features.map(feature => guess(feature.name, [-10.0, 10.0]))
  expect needed(design, 100.0, given) fails :over_a_billion
  expect needed(sharpen(design, 1, given, 200), 100.0, given) < 15_000
}

fn check_no_worse(design: Design, sharp: Design, given: [Guess]) {
  for respondents in 1..=design.versions.size {
    before = textbook.errors_of(design, respondents, given)
    after = textbook.errors_of(sharp, respondents, given)
    for at, error in before {
      if error is not none {
        expect after[at] is some(value) and value <= precision.largest(before)
      }
    }
  }
}

test "by the textbook, no design is made worse, and none is made duller" (seed: Int) {
  var rng = random.new(seed)
  design = ragged(edit rng)
  features = design.study.features
  given = random_guesses(features, [0.0, 1.0, 5.0][rng.below(3)], edit rng)
  sharp = sharpen(design, seed, given, rng.between(1, 10))
  expect Design.review(design.study, sharp.versions) == sharp
  expect sharp.versions.size == design.versions.size
  for at, version in sharp.versions {
    original = design.versions[at]
    expect version.map(question => question.size) == original.map(question => question.size)
    expect repeats_in(version) <= repeats_in(original)
    expect dull_count(features, version) <= dull_count(features, original)
  }

  check_no_worse(design, sharp, given)
}

// The forecasts are at their roughest here, so some of the search's rounds go astray.
test "nor do extreme guesses make one worse, when it has barely enough questions" (seed: Int) {
  var rng = random.new(seed)
  study = unordered(List.filled_by(rng.between(3, 5), _ => rng.between(2, 3)))
  unknowns = study.features.sum(feature => feature.levels.size - 1)
  version = List.filled(unknowns + rng.between(-1, 1), 2)
    .filter_map(size => sampling.random_question(study, size, edit rng))
  design = Design.review(study, [version])
  given = random_guesses(study.features, 10.0, edit rng)
  sharp = sharpen(design, seed, given, 10) catch :too_extreme {
    expect precision.standard_errors(design, 1, given) fails :too_extreme
    return
  }

  expect precision.standard_errors(sharp, 1, given) succeeds
  check_no_worse(design, sharp, given)
}

test "two brands that the first respondents compared are still compared by them" {
  sharp = sharpen(brands(3, [[[[0], [1]]], [[[0], [1]]], [[[1], [2]]]]), 1, [], 200)
  expect errors_with(sharp, 1, [])[0] == 2.0
  expect errors_with(sharp, 2, [])[0] == (2.0).sqrt()
}

// The versions are short, so it takes several to measure everything, and some may be too extreme.
test "no number of respondents is worse off, however many versions there are" (seed: Int) {
  var rng = random.new(seed)
  possible = possible_study(edit rng)
  versions =
    List.filled_by(rng.between(2, 16), _ => possible.random_version(rng.below(4), edit rng))
  design = Design.review(possible.study(), versions)
  given = random_guesses(possible.features, [0.0, 1.0, 10.0][rng.below(3)], edit rng)
  sharp = sharpen(design, seed, given, rng.between(1, 3)) catch :too_extreme {
    expect precision.standard_errors(design, versions.size, given) fails :too_extreme
    return
  }

  check_every_number(design, sharp, given)
}

test "a first version that's too extreme to judge doesn't stop sharpening, or leave a count in doubt" {
  given = extreme_guesses()
  design = lopsided_design([even, [milder]])
  expect errors_with(design, 1, given) fails :too_extreme

  sharp = sharpen(design, 1, given, 200)
  check_every_number(design, sharp, given)
  expect needed(sharp, 1000.0, given) < needed(design, 1000.0, given)
  expect needed(sharp, 1e14, given) == 1
}

// The first versions have nothing to spare, so the search's changes to them keep missing their
// bars.
test "versions that are added to a sharpened design are sharpened too" {
  study = unordered([4, 3, 2])
  plan = Plan { versions: 30, questions: 4, alternatives: 2, seed: 1, effort: 0 }
  given = [guess("a", [0.0, 0.5, 1.0, 1.5])]
  first = sharpen(drawing.draw(study, plan), 1, given, 200)
  added = drawing.draw(study, Plan { ..plan, seed: 2 })
  design = Design.review(study, first.versions + added.versions)
  sharp = sharpen(design, 1, given, 200)
  check_every_number(design, sharp, given)
  expect needed(sharp, 0.02, given)
    < needed(first, 0.02, given) * 102 / 100
    < needed(design, 0.02, given)
}
