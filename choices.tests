// Checks whole designs as a researcher would: by the names of the levels, and by counting.

import random { Rng }
import ./src/cases { apartment_plan, apartments, brands, guess }
import ./src/samples { Possible, lopsided_study, possible_study, study_of, tree_study, tiny_inputs }

// An alternative as a respondent sees it: a (feature, level) for each feature.
type NamedAlternative = List<(Text, Text)>

fn named(features: [Feature], alternative: Alternative) -> NamedAlternative {
  List.filled_by(features.size, at => (features[at].name, features[at].levels[alternative[at]]))
}

fn has_advantage(
  features: [Feature],
  alternative: NamedAlternative,
  other: NamedAlternative,
) -> Bool {
  features.any(feature => {
    ranking = if feature.order == :worst_first { feature.levels.reversed() } else { feature.levels }
    own = ranking.find_where(level => alternative.has((feature.name, level))) else panic("no level")
    others = ranking.find_where(level => other.has((feature.name, level))) else panic("no level")
    if feature.order == :unordered { own != others } else { own < others }
  })
}

fn check_design(drawn: Design, features: [Feature], forbidden: [List<(Text, Text)>], plan: Plan) {
  varied = features.filter(feature => feature.levels.size > 1)
  var shown = List<NamedAlternative>()
  for question in drawn.versions.flat_map(version => version) {
    alternatives = question.map(levels => named(features, levels))
    shown.extend(alternatives)
    expect Set.of(alternatives).size == plan.alternatives
    for alternative in alternatives {
      expect not forbidden.any(combination => combination.all(level => alternative.has(level)))
      rivals = alternatives.count(other => has_advantage(features, other, alternative))
      expect rivals >= 1
      if varied.all(feature => feature.order != :unordered) {
        expect rivals == alternatives.size - 1
      }
    }
  }

  expect shown.size == plan.versions * plan.questions * plan.alternatives
  for f, first in features {
    for i, first_level in first.levels {
      having = shown.filter(alternative => alternative.has((first.name, first_level)))
      expect drawn.level_counts[f][i] == having.size
      for g, second in features {
        expect drawn.pair_counts[f][g][i] == second.levels.map(
          level => having.count(alternative => alternative.has((second.name, level)))
        )
      }
    }
  }
}

test "any design keeps the rules, and its counts match its questions" (seed: Int) {
  var rng = random.new(seed)
  (features, forbidden) = tiny_inputs(edit rng)
  plan = Plan {
    versions: rng.between(1, 2),
    questions: rng.between(1, 4),
    alternatives: rng.between(2, 4),
    seed,
    effort: rng.between(0, 5),
  }

  // It's proved that these two are only said of impossible studies.
  drawn = draw(Study.new(features, forbidden), plan) catch e {
    expect e is :all_forbidden | :no_fair_question(_)
    return
  }

  check_design(drawn, features, forbidden, plan)
}

fn random_plan(possible: Possible, edit rng: Rng) -> Plan {
  Plan {
    versions: rng.between(1, 3),
    questions: rng.between(1, 6),
    alternatives: possible.question.size,
    seed: rng.below(1000),
    effort: rng.between(0, 3),
  }
}

test "a possible study of up to eight features is never refused, and its design keeps the rules" (
  seed: Int,
) {
  var rng = random.new(seed)
  possible = possible_study(edit rng)
  plan = random_plan(possible, edit rng)
  check_design(draw(possible.study(), plan), possible.features, possible.forbidden, plan)
}

test "any design starts with the one that has a version fewer" (seed: Int) {
  var rng = random.new(seed)
  possible = possible_study(edit rng)
  plan = random_plan(possible, edit rng)
  longer = draw(possible.study(), Plan { ..plan, versions: plan.versions + 1 })
  expect longer.versions[..plan.versions] == draw(possible.study(), plan).versions
}

// The largest error with one respondent for each of the first versions, if all is measured.
fn largest_error(drawn: Design, versions: Int) -> F64? {
  errors = standard_errors(drawn, versions)
  if errors.any(error => error.value is none) { return none }
  errors.filter_map(error => error.value).max() else 0.0
}

// A design's first versions are a design too, so this checks each length from ten on.
test "the swaps never leave ten or more versions much less precise than unimproved ones" (
  seed: Int,
) {
  var rng = random.new(seed)
  study = if rng.below(4) == 0 {
    possible_study(edit rng).study()
  } else {
    lopsided_study(edit rng)
  }

  plan = Plan {
    versions: rng.between(10, 16),
    questions: rng.between(8, 10),
    alternatives: rng.between(2, 3),
    seed,
    effort: rng.between(1, 10),
  }

  unimproved = draw(study, Plan { ..plan, effort: 0 }) catch :no_fair_question(_) | :all_forbidden {
    return
  }

  drawn = draw(study, plan)
  expect drawn.versions[..9] == draw(study, Plan { ..plan, versions: 9 }).versions
  for versions in 10..=plan.versions {
    before = largest_error(unimproved, versions) else continue
    expect largest_error(drawn, versions) is some(after) and after <= 1.25 * before
  }
}

// These are too large for the full search to make up for an unlucky draw.
test "a study with room for many trade-offs is never refused, whatever the seed" (seed: Int) {
  var rng = random.new(seed)
  alternatives = rng.between(8, 14)

  // Two features that each have a level for every alternative are enough for a fair question.
  level_counts = List.filled_by(2, _ => alternatives + rng.between(alternatives / 2, alternatives))
    + List.filled_by(rng.below(2), _ => rng.between(1, 2))
  study = study_of(level_counts.map(count => (count, Order.all[rng.between(1, 2)])))
  plan = Plan { versions: 1, questions: 1, alternatives, seed, effort: 0 }
  check_design(draw(study, plan), study.features, [], plan)
}

// No level is harder to fit than another, so even before any swaps, each is in 40% of the questions
// or more.
test "every level is shown, however the features are tied together and listed" (seed: Int) {
  var rng = random.new(seed)
  plan = Plan { versions: 1, questions: 40, alternatives: 2, seed, effort: 0 }
  for counts in draw(tree_study(edit rng), plan).level_counts { expect not counts.has(0) }
}

fn lease_study(leases: [Text] = ["1 year"], forbidden: [List<(Text, Text)>] = []) -> Study {
  Study.new(
    [
      Feature { name: "rent", levels: ["$900", "$1,200", "$1,500"], order: :best_first },
      Feature { name: "size", levels: ["studio", "1 bedroom", "2 bedrooms"], order: :worst_first },
      Feature { name: "lease", levels: leases },
    ],
    forbidden,
  )
}

const lease_plan = Plan { versions: 2, questions: 12, alternatives: 3, seed: 1 }

test "with a fixed lease, every two apartments are still a trade-off" {
  drawn = draw(lease_study(), lease_plan)
  for question in drawn.versions.flat_map(version => version) {
    expect question.sorted() == [[0, 0, 0], [1, 1, 0], [2, 2, 0]]
  }

  expect drawn.level_counts == [[24, 24, 24], [24, 24, 24], [72]]
  expect drawn.confounds.size == 2
  expect "{drawn.confounds[0]}"
    == "none of these can be measured by itself: "
      + "rent '$1,200' (against '$900'), size '1 bedroom' (against 'studio')"
}

test "a fixed feature makes no room for more alternatives" {
  expect draw(lease_study(), Plan { ..lease_plan, alternatives: 4 }) fails :no_fair_question(4)

  one_brand = study_of([(1, :unordered), (100, :best_first)])
  expect draw(one_brand, Plan { ..lease_plan, alternatives: 30 }) fails :no_fair_question(30)
}

fn verdict_on(study: Study, question: Question) -> Text {
  _ = Design.review(study, [[question]]) catch e { return "{e}" }
  "accepted"
}

test "an outclassed apartment is refused in review, unless a second lease is listed" {
  question: Question = [[0, 1, 0], [1, 1, 0], [2, 2, 0]]
  expect verdict_on(lease_study(), question)
    == "in question 0 of version 0, "
      + "alternative 0 is at least as good as alternative 1 on every feature"

  leases: List<Text> = ["1 year", "2 years"]
  expect Design.review(lease_study(leases), [[question]]) succeeds
  expect Design.review(lease_study(leases, [[("lease", "2 years")]]), [[question]]) succeeds
}

test "adding a fixed feature, anywhere and with any order, changes no question's verdict" (
  seed: Int,
) {
  var rng = random.new(seed)
  (features, forbidden) = tiny_inputs(edit rng)
  at = rng.between(0, features.size)
  fixed = Feature { name: "fixed", levels: ["always"], order: each(Order.all) }
  study = Study.new(features, forbidden)
  extended = Study.new(features[..at] + [fixed] + features[at..], forbidden)
  for _ in 0..20 {
    question = List.filled_by(rng.between(2, 3), _ => {
      features.map(feature => rng.below(feature.levels.size))
    })

    expect verdict_on(extended, question.map(levels => levels[..at] + [0] + levels[at..]))
      == verdict_on(study, question)
  }
}

fn oversized_plan(features: [Feature], edit rng: Rng) -> Plan {
  var existing = 1
  for feature in features { existing *= feature.levels.size }

  alternatives = [existing + 1, existing + rng.between(2, 1000), Int.max_value()][rng.below(3)]
  Plan { versions: 1, questions: 1, alternatives, seed: rng.below(1000) }
}

test "a plan with more alternatives than exist is refused, however low the search limit" (
  seed: Int,
) {
  var rng = random.new(seed)
  study = possible_study(edit rng).study()
  plan = Plan { ..oversized_plan(study.features, edit rng), search_limit: each(0, 1000) }
  expect draw(study, plan) fails :no_fair_question(asked) and asked == plan.alternatives
}

// The full search often gets lost in these, even on its way to one alternative.
test "a plan with more alternatives than exist is refused, however the features are tied" (
  seed: Int,
) {
  var rng = random.new(seed)
  study = tree_study(edit rng)
  plan = oversized_plan(study.features, edit rng)
  expect draw(study, plan) fails :no_fair_question(_)
}

test "two brands that a question compares aren't said to be indistinguishable" {
  study = Study.new([Feature { name: "brand", levels: ["A", "B", "C", "D"] }])
  reviewed = Design.review(study, [[[[0], [1]], [[2], [3]]]])
  expect reviewed.confounds.map(confound => "{confound}")
    == ["none of these can be measured by itself: brand 'C' (against 'A'), brand 'D' (against 'A')"]
}

test "guesses are optional, and sharpening has an effort of 200 unless it's given another" {
  drawn = draw(lease_study(["1 year", "2 years"]), lease_plan)
  zeros = [Guess { feature: "rent", worths: [0.0, 0.0, 0.0] }]
  expect standard_errors(drawn, 100) == standard_errors(drawn, 100, zeros)
  expect respondents_needed(drawn, 0.1) == respondents_needed(drawn, 0.1, zeros)
  expect sharpen(drawn, seed: 1) == sharpen(drawn, 1, guesses: zeros, effort: 200)
}

test "any design that's given an offer ends each question with it, and keeps the rules" (
  seed: Int,
) {
  var rng = random.new(seed)
  possible = possible_study(edit rng)
  features = possible.features
  plan = random_plan(possible, edit rng)
  drawn = draw(possible.study(), Plan { ..plan, alternatives: max(2, plan.alternatives - 1) })

  // The fair question that the study was built around has room for any of its own alternatives.
  levels = possible.question[0]
  var offer = named(features, levels)
  rng.shuffle(edit offer)
  offered = add_offer(drawn, offer) catch e {
    expect plan.alternatives == 2 and e is OfferError(:no_room(0, 0))
    return
  }

  check_design(offered, features, possible.forbidden, Plan {
    ..plan,
    alternatives: max(3, plan.alternatives),
  })

  expect offered.versions.all(version => version.all(question => question.last() == levels))
  expect offered == Design.review(drawn.study, offered.versions)
  expect offered == add_offer(drawn, offer.reversed())
}

test "a seed gives the very questions that it always has" {
  drawn = draw(apartments(), apartment_plan)
  expect drawn.versions[0][0] == [[1, 1, 2], [2, 2, 1], [0, 0, 0]]
  expect drawn.versions[3][7] == [[2, 2, 2], [1, 1, 1], [0, 0, 0]]
  expect drawn.level_counts == [[32, 32, 32], [32, 32, 32], [32, 32, 32]]
}

test "the apartments are drawn, sharpened and given today's offer" {
  sharp = sharpen(draw(apartments(), apartment_plan), seed: 1)
  offered = add_offer(sharp, [("rent", "$1,200"), ("size", "1 bedroom"), ("area", "hill")])
  expect respondents_needed(sharp, 0.1) == 94
  expect respondents_needed(offered, 0.1) == 122
  expect offered.versions[0][0] == [[1, 1, 2], [2, 2, 1], [0, 0, 0], [1, 1, 1]]
  expect offered.level_counts == [[32, 64, 32], [32, 64, 32], [35, 62, 31]]
}

test "the same offer can be added again, until there's no room" {
  offer: List<(Text, Text)> = [("brand", "C")]
  once = add_offer(brands(4, [[[[0], [1]]]]), offer)
  expect once.versions == [[[[0], [1], [2]]]]

  twice = add_offer(once, offer)
  expect twice.versions == [[[[0], [1], [3], [2]]]]
  expect add_offer(twice, offer) fails OfferError(:no_room(0, 0))
}

test "a bad number is refused ahead of a bad guess, and that ahead of what's unmeasurable" {
  split = brands(4, [[[[0], [1]], [[2], [3]]]])
  unknown = [guess("price", [0.0, -1.0])]
  expect standard_errors(split, 0, unknown) fails :too_few_respondents
  expect respondents_needed(split, 0.0, unknown) fails :bad_target
  expect sharpen(split, 1, unknown, effort: -1) fails :negative_effort
  expect respondents_needed(split, 0.1, unknown) fails BadGuess {
    feature: "price",
    fault: :unknown_feature,
  }
}

test "a level that's forbidden by itself needs a guess in its order, but has no comparisons" {
  price = Feature { name: "price", levels: ["$10", "$20", "$30"], order: :best_first }
  empty = Design.review(Study.new([price], [[("price", "$30")]]), [])
  expect standard_errors(empty, 1, [guess("price", [0.0, -1.0])]) fails BadGuess {
    feature: "price",
    fault: :wrong_count(3),
  }

  expect standard_errors(empty, 1, [guess("price", [0.0, -1.0, 0.0])]) fails BadGuess {
    feature: "price",
    fault: :against_order,
  }

  errors = standard_errors(empty, 1, [guess("price", [0.0, -1.0, -1.0])])
  expect errors.map(error => "{error}") == ["price '$10' and '$20': unmeasurable"]
}

test "the refusal of a question says what's wrong with it" {
  refusals: List<(Question, Text)> = [
    ([[0, 0, 0]], "there are fewer than two alternatives"),
    ([[0, 0, 0], [1, 1]], "alternative 1 doesn't have one level of each feature"),
    ([[0, 0, 0], [1, 1, 1], [0, 0, 0]], "alternatives 0 and 2 are the same"),
    (
      [[1, 0, 0], [0, 1, 0], [2, 1, 0]],
      "alternative 1 is at least as good as all the others on every feature",
    ),
  ]

  (question, reason) = each(refusals)
  expect verdict_on(apartments(), question) == "in question 0 of version 0, {reason}"
}

test "the refusal of a plan or an offer says what's wrong with it" {
  expect draw(apartments(), Plan { ..apartment_plan, alternatives: 1 }) fails too_few
    and "{too_few}" == "the plan's 'alternatives' has to be at least 2"
  expect draw(apartments(), Plan { ..apartment_plan, alternatives: 28 }) fails too_many
    and "{too_many}" == "no 28 alternatives make a fair question: show fewer, or allow more levels"

  reviewed = Design.review(apartments(), [[[[0, 0, 0], [1, 1, 1]]]])
  offer: List<(Text, Text)> = [("rent", "$900"), ("size", "2 bedrooms"), ("area", "harbor")]
  expect add_offer(reviewed, offer) fails refusal
    and "{refusal}" == "the offer has a forbidden combination"
}
