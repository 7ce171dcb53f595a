import random
import ./cases {
  brand_and_color, brands, even, extreme_guesses, guess, lopsided_design, milder, plans,
  price_and_brand, ragged,
}
import ./samples { unordered }
import ./textbook { random_guesses }

test "guesses change how many respondents are needed" {
  two = brands(2, [[[[0], [1]]]])
  expect needed(two, 0.15, []) == 178
  expect needed(two, 0.15, [guess("brand", [0.0, 1.0])]) == 227
  expect needed(two, 0.15, [guess("brand", [3.0, 4.0])]) == 227
  expect needed(plans(), 0.1, []) == 639
}

test "the last respondent may be partway through the versions" {
  chain = brands(3, [[[[0], [1]]], [[[1], [2]]]])
  expect needed(chain, 0.47, []) == 73
  expect needed(chain, each(100.0, F64.infinity()), []) == 2
  expect needed(brands(2, [[], [[[0], [1]]], [], []]), 100.0, []) == 2
}

test "an error that's exactly the target is enough" {
  two = brands(2, [[[[0], [1]]]])
  for (target, count) in [(2.0, 1), (0.2, 100), (0.1, 400), (0.05, 1600), (0.0001, 400_000_000)] {
    expect needed(two, target, []) == count
  }

  expect needed(brands(3, [[[[0], [1], [2]]]]), 0.1, []) == 600
}

test "a design that no number could save is refused, naming its first unmeasurable comparison" {
  split = brands(4, [[[[0], [1]], [[2], [3]]]])
  refusal = "{needed(split, 0.15, [])}" catch e { "{e}" }
  expect refusal == "no number of respondents could measure brand 'A' and 'C'"
  expect needed(brand_and_color([[[0, 0], [1, 0]]]), 1.0, []) fails :unmeasurable(comparison)
    and comparison.feature == "color"
  expect needed(brands(2, []), 1.0, []) fails :unmeasurable(_)
}

test "a level that's forbidden by itself needn't be measured" {
  expect needed(brands(3, [[[[1], [2]]]], [[("brand", "A")]]), 0.15, []) == 178
  expect needed(brands(2, [], [[("brand", "A")]]), 0.15, []) == 1
}

test "a target has to be above 0, and within reach of a billion respondents" {
  design = price_and_brand()
  expect needed(design, each(0.0, -1.0, F64.nan()), []) fails :bad_target
  expect needed(design, each(0.00001, 1e-320), []) fails :over_a_billion
  expect needed(design, 1.0, [guess("Price", [0.0, -1.0])]) fails BadGuess { feature: "Price", .. }

  billionth = precision.standard_errors(design, 1_000_000_000, []).map(error => error.value)
  target = precision.largest(billionth)
  expect needed(design, target, []) == 1_000_000_000
  expect needed(design, target.nextafter(0.0), []) fails :over_a_billion
}

test "a version that's too lopsided to judge only matters if the answer depends on it" {
  given = extreme_guesses()
  review = lopsided_design([even, [milder]])
  expect needed(review, 1000.0, given) == 1458
  expect needed(review, 1e14, given) fails :too_extreme
  expect needed(Design.review(review.study, review.versions[..2]), 1.0, given) fails :too_extreme

  // One respondent plainly isn't enough here, since no question has a second level of d.
  padded = review.versions.map(version => version.map(question => question.map(each => each + [0])))
  last: Version = [[[0, 0, 0, 0], [0, 0, 0, 1]]]
  wider = Design.review(unordered([2, 2, 2, 2]), [padded[0], padded[2] + last])
  expect needed(wider, 1e14, given) == 2
}

test "by the textbook, the number that's given is enough, and no smaller one is" (seed: Int) {
  var rng = random.new(seed)
  design = ragged(edit rng)
  given = random_guesses(design.study.features, rng.float() * 3.0, edit rng)
  full = textbook.errors_of(design, design.versions.size, given)
  if full.any(error => error is none) {
    expect needed(design, 1.0, given) fails :unmeasurable(_)
    return
  }

  target = precision.largest(full) * (0.6 + rng.float())
  count = needed(design, target, given)
  for fewer in 1..=count {
    errors = textbook.errors_of(design, fewer, given)
    expect errors.all(error => error is some(value) and value <= target) == (fewer == count)
  }
}
