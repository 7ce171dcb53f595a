import random
import ./cases { brand_and_color, brands, extreme_guesses, guess, plans, price_and_brand, ragged }
import ./samples
import ./sampling
import ./textbook { random_guesses }

fn rounded(design: Design, respondents: Int, given: [Guess] = []) -> List<Text> {
  standard_errors(design, respondents, given).map(error => {
    value = error.value.map(each => each.to_fixed(4)) else "unmeasurable"
    "{error.comparison.earlier} {error.comparison.later} {value}"
  })
}

test "one question's errors depend on the differences between the guesses" {
  two = brands(2, [[[[0], [1]]]])
  expect "{standard_errors(two, 100, [])[0]}" == "brand 'A' and 'B': 0.2"
  expect rounded(two, 100, [guess("brand", [0.0, 1.0])]) == ["A B 0.2255"]
  expect rounded(two, 100, [guess("brand", [3.0, 4.0])]) == ["A B 0.2255"]
  expect rounded(brands(3, [[[[0], [1], [2]]]]), 100, [guess("brand", [0.0, 1.0, 2.0])])
    == ["A B 0.3898", "A C 0.3551", "B C 0.2364"]
}

test "respondents are dealt the versions in turn, so some may go unanswered" {
  chain = brands(3, [[[[0], [1]]], [[[1], [2]]]])
  expect rounded(chain, 1) == ["A B 2.0000", "A C unmeasurable", "B C unmeasurable"]
  expect rounded(chain, 3) == ["A B 1.4142", "A C 2.4495", "B C 2.0000"]
  expect "{standard_errors(chain, 1, [])[1]}" == "brand 'A' and 'C': unmeasurable"
}

test "a design with confounds still gets the errors of what it measures" {
  expect rounded(brands(4, [[[[0], [1]], [[2], [3]]]]), 100) == [
    "A B 0.2000",
    "A C unmeasurable",
    "A D unmeasurable",
    "B C unmeasurable",
    "B D unmeasurable",
    "C D 0.2000",
  ]

  expect rounded(brands(3, [[[[1], [2]]]], [[("brand", "A")]]), 100) == ["B C 0.2000"]
}

test "all the worths are estimated together" {
  given = [guess("brand", [0.0, 1.0]), guess("color", [0.0, 0.5])]
  both = brand_and_color([[[0, 0], [1, 1]], [[0, 0], [1, 0]]])
  expect rounded(both, 100) == ["A B 0.2000", "red blue 0.2828"]
  expect rounded(both, 100, given) == ["A B 0.2255", "red blue 0.3434"]
  expect rounded(brand_and_color([[[0, 0], [1, 1]]]), 100, given[..each(0, 2)])
    == ["A B unmeasurable", "red blue unmeasurable"]
}

test "bad guesses are refused, and so is a survey with no respondents" {
  design = price_and_brand()
  expect standard_errors(design, 1, [guess("price", [0.0, each(-1.0, 0.0)])]) succeeds
  expect standard_errors(design, 1, [guess("price", [0.0, 1.0])]) fails BadGuess {
    feature: "price",
    fault: :against_order,
  }

  expect standard_errors(design, each(0, -1), []) fails :too_few_respondents
}

test "the plans study is weakest on its lowest and highest prices" {
  worst = standard_errors(plans(), 100, []).max_by(error => error.value else panic("unmeasurable"))
    else panic("no comparisons")
  expect "{worst.comparison}" == "price '$10' and '$30'"
  expect worst.value.map(value => value.to_fixed(4)) == "0.2526"
}

test "a design with no questions measures nothing" {
  expect rounded(brands(2, List.filled(each(0, 2), [])), 5) == ["A B unmeasurable"]
}

test "any number of respondents can be dealt" {
  error = standard_errors(brands(2, [[[[0], [1]]], []]), Int.max_value(), [])[0]
  expect error.value == (2.0).powi(-30)
}

test "guesses at the ends of their range get errors, unless together they're too extreme" {
  // A is hardly ever picked, which mustn't blur what's known of B and C.
  expect rounded(brands(3, [[[[0], [1], [2]]]]), 100, [guess("brand", [-10.0, 10.0, 10.0])])
    == ["A B 3115.0127", "A C 3115.0127", "B C 0.2000"]

  study = samples.unordered([2, 2, 2, 2])
  given = extreme_guesses()
  even: rules.Question = [[0, 0, 0, 0], [0, 0, 0, 1]]
  lopsided: rules.Question = [[0, 0, 0, 0], [1, 1, 1, 0]]
  expect standard_errors(Design.review(study, [[even, lopsided]]), 1, given) fails :too_extreme
  expect standard_errors(Design.review(study, [[even], [lopsided]]), 1, given) succeeds
  expect standard_errors(Design.review(study, [[lopsided]]), 1, given) succeeds
}

test "rounding doesn't build up over thousands of versions, even near the limit" {
  study = samples.unordered([2, 2, 2])
  given = [guess("a", [-7.3, 7.3]), guess("b", [-7.4, 7.5]), guess("c", [-7.7, 7.3])]
  version: Version = [[[1, 0, 0], [0, 1, 0]], [[1, 0, 0], [0, 0, 1]], [[0, 0, 0], [1, 1, 1]]]
  expected = textbook.errors_of(Design.review(study, [version]), 1, given)
  errors = standard_errors(Design.review(study, List.filled(10_000, version)), 10_000, given)
  for at, error in errors {
    alone = expected[at] else panic("it's measured")
    expect alone > 1e9 and (error.value else 0.0).is_near(alone / 100.0, alone / 100.0 * 1e-9)
  }
}

fn check_against_textbook(design: Design, respondents: Int, given: [Guess]) {
  expected = textbook.errors_of(design, respondents, given)
  errors = standard_errors(design, respondents, given) catch :too_extreme {
    // With confounds, what's too weak may be a sum of worths, which has no error of its own.
    answers = List.filled_by(respondents, at => design.versions[at % design.versions.size].size)
    expect expected.any(
      value => value is none or (value else 0.0) * F64(answers.sum()).sqrt() > 1e10
    )
    return
  }

  expect errors.map(error => error.value is none) == expected.map(value => value is none)
  for at, error in errors {
    if expected[at] is some(value) { expect (error.value else 0.0).is_near(value, value * 1e-9) }
  }
}

test "errors agree with the textbook to nine digits" (seed: Int) {
  var rng = random.new(seed)
  design = ragged(edit rng)
  given = random_guesses(design.study.features, [0.0, 1.0, 5.0, 10.0][rng.below(4)], edit rng)
  respondents = rng.between(1, 5)
  if given.all(each => each.worths.all(worth => worth.abs() <= 5.0)) {
    expect standard_errors(design, respondents, given) succeeds
  }

  check_against_textbook(design, respondents, given)
}

// There are barely enough questions, so that even the most lopsided ones are relied on.
test "extreme guesses get nine digits too, or are refused for being past the limit" (seed: Int) {
  var rng = random.new(seed)
  study = samples.unordered(List.filled_by(rng.between(3, 5), _ => rng.between(2, 3)))
  unknowns = study.features.sum(feature => feature.levels.size - 1)
  version = List.filled(unknowns + rng.below(3), 2)
    .filter_map(size => sampling.random_question(study, size, edit rng))
  given = random_guesses(study.features, 10.0, edit rng)
  check_against_textbook(Design.review(study, [version]), 1, given)
}

test "each refusal says what's wrong" {
  refusals: List<PrecisionError> = [
    :too_few_respondents,
    :bad_target,
    :negative_effort,
    :over_a_billion,
    :too_extreme,
  ]
  expect refusals.map(refusal => "{refusal}") == [
    "there has to be at least 1 respondent",
    "the target error has to be above 0",
    "the effort has to be at least 0",
    "the target needs over a billion respondents",
    "the guesses make some choices so certain that the errors can't be "
      + "worked out to four digits: guess worths that are closer together",
  ]
}
