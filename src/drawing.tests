import ./cases { apartments }
import ./respondents
import ./samples { one_allowed_brand, ordered, study_of, unordered }
import ./study { Order }

const plan = Plan { versions: 3, questions: 6, alternatives: 3, seed: 1 }

fn spread(counts: [Int]) -> Int {
  (counts.max() else panic("empty")) - (counts.min() else panic("empty"))
}

fn widest_pair_spread(design: Design) -> Int {
  var widest = 0
  for first, tables in design.pair_counts {
    for cross in tables[..first] { widest = max(widest, spread(cross.flat_map(row => row))) }
  }

  widest
}

test "a design has the size that was asked for" {
  design = draw(ordered([3, 4, 2], [[("a", "0"), ("b", "3")]]), plan)
  expect design.versions.map(version => version.map(question => question.size))
    == List.filled(3, List.filled(6, 3))
}

test "the seed decides the design, and its versions differ" {
  study = unordered([3, 3, 4])
  versions = draw(study, plan).versions
  expect draw(study, plan).versions == versions
  expect draw(study, Plan { ..plan, seed: 2 }).versions != versions
  expect Set.of(versions).size == 3
}

test "a plan with too little in it is refused" {
  study = unordered([3, 3])
  expect draw(study, Plan { ..plan, versions: 0 }) fails :too_small("versions", 1)
  expect draw(study, Plan { ..plan, questions: -1 }) fails :too_small("questions", 1)
  expect draw(study, Plan { ..plan, alternatives: 1 }) fails :too_small("alternatives", 2)
  expect draw(study, Plan { ..plan, effort: -1 }) fails :too_small("effort", 0)
  expect draw(study, Plan { ..plan, search_limit: -1 }) fails :too_small("search_limit", 0)
}

test "a study with just one fair question gets that one" (seed: Int) {
  for question in draw(ordered([3, 3]), Plan { ..plan, seed }).versions[0] {
    expect question.sorted() == [[0, 2], [1, 1], [2, 0]]
  }
}

test "two brands at several prices can fill three alternatives" {
  design = draw(study_of([(2, :unordered), (4, :best_first)]), plan)
  for question in design.versions.flat_map(version => version) {
    expect Set.of(question.map(alternative => alternative[0])).size == 2
  }
}

test "a question that chance misses is still found" {
  // There's just one fair question, of 12 among 144 alternatives.
  cramped = Plan { versions: 1, questions: 1, alternatives: 12, seed: 1, effort: 0 }
  study = study_of([(12, :best_first), (12, :worst_first)])
  expect draw(study, Plan { ..cramped, search_limit: 0 }) fails :gave_up(0)
  expect draw(study, Plan { ..cramped, search_limit: 1000 }) succeeds
}

test "a higher search limit gives chance more tries too" {
  hard = Plan { versions: 1, questions: 1, alternatives: 30, seed: 1, effort: 0 }
  expect draw(ordered([40, 40]), Plan { ..hard, search_limit: 100_000 }) fails :gave_up(_)
  expect draw(ordered([40, 40]), hard) succeeds
}

test "with no limit to speak of, neither way of searching holds up the other" {
  patient = Plan { ..plan, questions: 1, effort: 0, search_limit: Int.max_value() }
  expect draw(ordered([15, 15]), Plan { ..patient, alternatives: 10 }) succeeds
  expect draw(ordered([8, 8]), Plan { ..patient, alternatives: 9 }) fails :no_fair_question(9)
}

test "one run of bad luck doesn't get a study refused" {
  unlucky = Plan { versions: 1, questions: 1, alternatives: 10, seed: 1, effort: 0 }
  expect draw(ordered([15, 15]), unlucky) succeeds
}

test "an impossible study is refused, with the reason" {
  expect draw(unordered([2, 2], [[("b", "0")], [("b", "1")]]), plan) fails :all_forbidden
  expect draw(unordered([2]), plan) fails :no_fair_question(3)
  expect draw(ordered([9]), plan) fails :no_fair_question(3)
  expect draw(ordered([3, 3]), Plan { ..plan, alternatives: 4 }) fails :no_fair_question(4)
  expect draw(unordered([2, 2]), Plan {
    ..plan,
    alternatives: Int.max_value(),
  }) fails :no_fair_question(_)

  // The cheapest would always be plainly best, since only one brand is allowed.
  expect draw(
    study_of([(2, :unordered), (4, :best_first)], [[("a", "0")]]),
    plan,
  ) fails :no_fair_question(3)
}

test "a last feature with both of its levels forbidden leaves nothing allowed" {
  level_counts = List.filled(12, 4) + [2]
  study = unordered(level_counts, [[("m", "0")], [("m", "1")]])
  pairs = Plan { versions: 1, questions: 4, alternatives: 2, seed: 1 }
  expect draw(study, Plan { ..pairs, search_limit: 0 }) fails :all_forbidden
  expect draw(study, pairs) fails :all_forbidden
  expect draw(study, Plan { ..pairs, versions: 0 }) fails :too_small("versions", 1)
  expect draw(unordered(level_counts, [[("m", each("0", "1"))]]), pairs) succeeds
}

test "a level is forbidden by itself even if its combination names it twice" {
  study = unordered([2, 2], [[("b", "0"), ("b", "0")], [("b", "1")]])
  expect draw(study, Plan { ..plan, search_limit: 0 }) fails :all_forbidden
}

const one_question = Plan { versions: 1, questions: 1, alternatives: 2, seed: 1 }

test "a question can have every alternative that exists, and no more" {
  study = unordered([3, 3, 3])
  expect draw(study, Plan { ..one_question, alternatives: 28 }) fails :no_fair_question(28)
  expect draw(study, Plan { ..one_question, alternatives: 28, questions: 0 }) fails :too_small(_, _)

  everything: Question = List.filled_by(27, at => [at / 9, at / 3 % 3, at % 3])
  expect draw(study, Plan { ..one_question, alternatives: 27 }).versions[0][0].sorted()
    == everything
}

test "a plan with too many alternatives is told if nothing is allowed at all" {
  study = unordered([2, 2], every_pair("a", "b"))
  expect draw(study, Plan { ..one_question, alternatives: 5 }) fails :all_forbidden
}

// Forbids all four pairs of two yes-or-no features.
fn every_pair(first: Str, second: Str) -> List<List<(Text, Text)>> {
  List.filled_by(4, at => [(Text(first), "{at / 2}"), (Text(second), "{at % 2}")])
}

test "a plan with too many alternatives only gives up while it's unknown if any is allowed" {
  // Chance can't show that nothing is allowed, and the full search takes 9 steps to.
  study = unordered([2, 2], every_pair("a", "b"))
  oversized = Plan { ..one_question, alternatives: 5 }
  expect draw(study, Plan { ..oversized, search_limit: 8 }) fails :gave_up(8)
  expect draw(study, Plan { ..oversized, search_limit: 9 }) fails :all_forbidden

  // This one takes it more than a first turn.
  longer = unordered(List.filled(7, 4) + [2, 2], every_pair("h", "i"))
  most = Plan { ..one_question, alternatives: Int.max_value() }
  expect draw(longer, Plan { ..most, search_limit: 100_000 }) fails :gave_up(100_000)
  expect draw(longer, Plan { ..most, search_limit: Int.max_value() }) fails :all_forbidden
}

test "counting the alternatives doesn't overflow" {
  most = Plan { ..one_question, alternatives: Int.max_value() }
  expect draw(unordered([4; 12]), most) fails :no_fair_question(9_223_372_036_854_775_807)
  expect draw(unordered([2; 70]), one_question) succeeds
}

test "a search that's cut short doesn't call the study impossible" {
  expect draw(ordered([3, 3]), Plan { ..plan, alternatives: 4, search_limit: 10 }) fails :gave_up(
    10
  )
}

test "giving up comes with advice" {
  cramped = Plan { ..one_question, alternatives: 26, search_limit: 0 }
  expect draw(ordered([30, 30]), cramped) fails :gave_up(0)
  expect "{DrawError.gave_up(0)}"
    == "found no fair question in 0 steps: "
      + "show fewer alternatives, forbid less, or raise 'search_limit'"
}

test "the search limit holds however many alternatives are asked for" {
  (level_counts, alternatives) =
    each((List.filled(12, 4), 100_000), (List.filled(32, 4), Int.max_value()))
  study = each(unordered(level_counts), ordered(level_counts))
  expect draw(study, Plan { ..plan, alternatives, search_limit: 1000 }) fails :gave_up(1000)
}

test "the search limit holds where each large question is only found unfair at the end" {
  study = one_allowed_brand(600)
  expect draw(study, Plan { ..plan, alternatives: 300, search_limit: 100_000 }) fails :gave_up(_)
}

test "a study with plenty of fair questions needs no search" {
  hasty = Plan { ..plan, alternatives: each(2, 12, 40), effort: 0 }
  study = unordered([4; 5])
  expect draw(study, Plan { ..hasty, search_limit: 0 }).versions == draw(study, hasty).versions
}

test "levels are as even as they can be, in each version and in all together" {
  study = study_of([(2, :best_first), (3, :worst_first), (4, :unordered), (5, :unordered)])
  design = draw(study, Plan { ..plan, versions: 4, questions: 7 })
  expect design.level_counts.all(counts => spread(counts) <= 1)
  for version in design.versions {
    expect Design.review(study, [version]).level_counts.all(counts => spread(counts) <= 1)
  }
}

test "swaps even out the pairs" {
  study = unordered([2, 3, 3, 4])
  expect widest_pair_spread(draw(study, Plan { ..plan, effort: 0 })) >= 6
  expect widest_pair_spread(draw(study, plan)) <= 2
}

test "seven yes-or-no features are perfectly balanced in eight questions" {
  design = draw(unordered([2; 7]), Plan { ..plan, versions: 1, questions: 8, alternatives: 2 })
  expect widest_pair_spread(design) == 0
}

test "a question doesn't repeat a level when there are enough to go around" {
  for question in draw(unordered([3, 4, 5]), plan).versions.flat_map(version => version) {
    for feature in 0..3 {
      expect Set.of(question.map(levels => levels[feature])).size == 3
    }
  }
}

test "features that are tied together by forbidden combinations are balanced too" {
  var forbidden = List<List<(Text, Text)>>()
  for a in 0..3 {
    for b in 0..3 {
      if a != b { forbidden.push([("a", "{a}"), ("b", "{b}")]) }
    }
  }

  design = draw(unordered([3, 3, 2], forbidden), plan)
  expect design.pair_counts[0][1] == [[18, 0, 0], [0, 18, 0], [0, 0, 18]]
}

// Nine features of five levels, of which the last is the model. Each of these models has its own
// level of all the other features.
fn catalog(fixed_models: [Int]) -> Study {
  var forbidden = List<List<(Text, Text)>>()
  for name in ["a", "b", "c", "d", "e", "f", "g", "h"] {
    for model in fixed_models {
      for level in 0..5 {
        if level != model { forbidden.push([(name, "{level}"), ("i", "{model}")]) }
      }
    }
  }

  unordered([5; 9], forbidden)
}

test "a feature that decides all the others is balanced, even if it's listed last" {
  pairs = Plan { versions: 1, questions: 10, alternatives: 2, seed: 1 }
  expect draw(catalog([0, 1, 2, 3, 4]), pairs).level_counts[8] == [4, 4, 4, 4, 4]
}

test "a last level that fits with anything doesn't crowd out those that fit with little" {
  unimproved = Plan { versions: 1, questions: 200, alternatives: 2, seed: 1, effort: 0 }
  expect draw(catalog([1, 2, 3, 4]), unimproved).level_counts[8].all(count => count >= 4)
}

test "asking for more versions leaves the first ones as they were" {
  study = ordered([3, 3, 2])
  expect draw(study, plan).versions[..2] == draw(study, Plan { ..plan, versions: 2 }).versions
}

test "a version doesn't repeat a question while there are others to ask" {
  // Two features of three ordered levels make just nine trade-offs.
  for version in draw(ordered([3, 3]), Plan { ..plan, questions: 9, alternatives: 2 }).versions {
    expect Set.of(version.map(question => question.sorted())).size == 9
  }
}

test "with too few questions to go around, each is repeated as often as the others" {
  version = draw(unordered([3]), Plan { ..plan, alternatives: 2 }).versions[0]
  expect version.group_by(question => question.sorted()).values().map(same => same.size)
    == [2, 2, 2]
}

test "where a feature has no order, an outclassed alternative is still avoided" {
  study = study_of([(2, :unordered), (3, :best_first), (3, :best_first)])
  for question in draw(study, plan).versions.flat_map(version => version) {
    for a in question {
      expect question.count(b => a[0] == b[0] and a[1] <= b[1] and a[2] <= b[2]) == 1
    }
  }
}

test "balance doesn't confound two features that could be told apart" {
  study = unordered([2, 2, 3, 3, 3, 3, 3], [[("a", "1"), ("b", "1")]])
  for seed in 0..3 {
    expect draw(study, Plan { versions: 1, questions: 12, alternatives: 2, seed }).confounds == []
  }
}

test "just enough questions measure every effect, and one fewer is reported" (seed: Int) {
  study = unordered([3, 3, 3])
  enough = Plan { versions: 2, questions: 3, alternatives: 2, seed, effort: 10 }
  expect draw(study, enough).confounds == []
  expect draw(study, Plan { ..enough, versions: 1, questions: 5 }).confounds != []
}

test "effects that the forbidden combinations tie together are named" {
  study = unordered([2, 3, 2], [[("a", "0"), ("c", "1")], [("a", "1"), ("c", "0")]])
  expect draw(study, plan).confounds.map(confound => "{confound}")
    == ["none of these can be measured by itself: a '1' (against '0'), c '1' (against '0')"]
}

test "no level tends to come first, even where one question has to be used again and again" {
  study = ordered([6, 6])
  design = draw(study, Plan { versions: 1, questions: 120, alternatives: 6, seed: 1, effort: 0 })
  for level in 0..6 {
    expect 8 <= design.versions[0].count(question => question[0][0] == level) <= 32
  }
}

test "shuffling puts a version's questions and their alternatives in every order" {
  var rng = random.new(1)
  orders = Set.of(List.filled_by(200, _ => shuffled([[[0], [1]], [[2], [3]]], edit rng)))
  expect orders.size == 8
}

// The swaps are a search, and promise no best answer. So these two tests use a fixed set of
// studies.

// The shapes of four to eight features, of which the first has no order.
fn roomy_shapes(edit rng: Rng) -> List<(Int, Order)> {
  List.filled_by(rng.between(4, 8), at => {
    (rng.between(2, 4), if at == 0 { Order.unordered } else { Order.all[rng.below(3)] })
  })
}

test "levels and pairs are nearly even in studies of four to eight features" {
  var pair_spreads = List<Int>()
  for seed in 0..40 {
    var rng = random.new(seed)
    study = study_of(roomy_shapes(edit rng))
    (versions, questions) = (rng.between(1, 3), rng.between(4, 8))
    alternatives = rng.between(2, 4)
    design = draw(study, Plan { versions, questions, alternatives, seed, effort: 30 })
    pair_spreads.push(widest_pair_spread(design))
    expect design.level_counts.all(counts => spread(counts) <= 2)
    for version in design.versions {
      expect Design.review(study, [version]).level_counts.all(counts => spread(counts) <= 2)
    }
  }

  // Over 1,500 such studies, the widest spread was 2.6 on average, and more than 4 in 1% of them.
  expect pair_spreads.sum() <= 3 * pair_spreads.size
  expect pair_spreads.count(widest => widest > 4) <= 2
}

test "just enough questions measure every effect of four to eight features" {
  seed = each(0..100)
  var rng = random.new(seed)
  shapes = roomy_shapes(edit rng)
  forbidden: List<List<(Text, Text)>> = [[("a", "1"), ("b", "1")], [("c", "1"), ("d", "1")]]
  study = study_of(shapes, forbidden[..rng.between(0, 2)])
  (versions, alternatives) = (rng.between(1, 3), rng.between(2, 4))
  questions = shapes.sum(((levels, _)) => levels - 1).ceil_div(versions * (alternatives - 1))
  expect draw(study, Plan { versions, questions, alternatives, seed, effort: 10 }).confounds == []
}

fn needs(study: Study, versions: Int, questions: Int, alternatives: Int, effort: Int = 200) -> Int {
  design = draw(study, Plan { versions, questions, alternatives, seed: 1, effort })
  expect design.confounds == []
  respondents.needed(design, 0.1, [])
}

test "balance doesn't cost precision where some pairs are forbidden" {
  study = study_of(
    [(2, :unordered), (3, :best_first), (3, :worst_first), (2, :unordered)],
    [[("a", "0"), ("b", "0")], [("a", "1"), ("b", "2")]],
  )

  expect needs(study, 10, 12, 2, effort: 0) == 280
  expect needs(study, 10, 12, 2) <= 350
}

test "balance doesn't cost precision where every feature has an order" {
  expect needs(ordered([2, 2, 5]), 20, 12, 3, effort: 0) == 318
  expect needs(ordered([2, 2, 5]), 20, 12, 3) <= 400
}

test "the swaps still gain precision where that goes with balance" {
  expect needs(apartments(), 4, 8, 3, effort: 0) == 181
  expect needs(apartments(), 4, 8, 3) <= 105

  five = study_of([
    (4, :best_first),
    (4, :worst_first),
    (3, :best_first),
    (3, :best_first),
    (2, :worst_first),
  ])
  expect needs(five, 20, 12, 2, effort: 0) == 174
  expect needs(five, 20, 12, 2) <= 120
}
