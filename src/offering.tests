import random
import ./cases { brands }
import ./drawing { Plan }
import ./precision
import ./recount { dull_count }
import ./respondents
import ./samples { every_alternative, ordered, study_of, tiny_inputs }
import ./sampling
import ./study { Feature }

fn shirts(versions: [Version]) -> Design {
  study = Study.new([
    Feature { name: "brand", levels: ["A", "B", "C"] },
    Feature { name: "color", levels: ["red", "blue"] },
  ])

  Design.review(study, versions)
}

fn rent_and_size(versions: [Version], forbidden: [List<(Text, Text)>] = []) -> Design {
  features = [
    Feature { name: "rent", levels: ["$900", "$1,200", "$1,500"], order: :best_first },
    Feature { name: "size", levels: ["studio", "1 bedroom", "2 bedrooms"], order: :worst_first },
  ]

  Design.review(Study.new(features, forbidden), versions)
}

fn with_offer(original: Design, names: [(Text, Text)]) -> Design {
  add_offer(original, names, 20_000_000)
}

const without_c: Version = [[[0, 0], [1, 1]], [[0, 1], [1, 0]]]
const red_c: List<(Text, Text)> = [("brand", "C"), ("color", "red")]
const middling: List<(Text, Text)> = [("rent", "$1,200"), ("size", "1 bedroom")]

test "the offer ends each question, and is counted and measured like any alternative" {
  original = shirts([without_c])
  expect original.confounds is [:unmeasured(effect)] and effect.level == "C"

  offered = with_offer(original, red_c)
  expect offered.study == original.study
  expect offered.versions == [[[[0, 0], [1, 1], [2, 0]], [[0, 1], [1, 0], [2, 0]]]]
  expect offered.level_counts == [[2, 2, 2], [4, 2]]
  expect offered.pair_counts[0][1][2] == [2, 0]
  expect offered.confounds.is_empty()
}

test "the errors and the respondents needed count the offer" {
  offered = with_offer(shirts([without_c]), red_c)
  errors = precision.standard_errors(offered, 100, [])
  expect errors.map(error => error.value.map(value => value.to_fixed(4)) else "none")
    == ["0.1732", "0.1936", "0.1936", "0.1732"]
  expect respondents.needed(offered, 0.15, []) == 167
}

test "versions and questions of any size keep their order" {
  original = shirts([[[[0, 0], [1, 1], [2, 1]]], [], [[[1, 0], [0, 1]], [[2, 1], [0, 0]]]])
  offered = with_offer(original, [("color", "red"), ("brand", "C")])
  expect offered.versions == [
    [[[0, 0], [1, 1], [2, 1], [2, 0]]],
    [],
    [[[1, 0], [0, 1], [2, 0]], [[2, 1], [0, 0], [2, 0]]],
  ]
  expect offered.level_counts == [[3, 2, 5], [6, 4]]
}

test "a design with no versions still has none" {
  offered = with_offer(shirts([]), red_c)
  expect offered.versions.is_empty() and offered.level_counts == [[0, 0, 0], [0, 0]]
  expect offered.pair_counts == shirts([]).pair_counts
}

test "a bad offer is refused, even if there's no question to put it in" {
  original = each(shirts([without_c]), shirts([]))
  expect with_offer(original, [("brand", "D"), ("color", "red")]) fails BadOffer {
    feature: "brand",
    fault: :unknown_level("D"),
  }

  expect with_offer(original, [("size", "big"), ("brand", "D")]) fails BadOffer {
    feature: "size",
    fault: :unknown_feature,
  }

  expect with_offer(original, [("color", "red"), ("color", "red"), ("brand", "D")]) fails BadOffer {
    feature: "color",
    fault: :repeated_feature,
  }

  expect with_offer(original, [("brand", "C")]) fails BadOffer {
    feature: "color",
    fault: :missing_feature,
  }

  expect with_offer(original, []) fails BadOffer { feature: "brand", fault: :missing_feature }
}

test "an offer that's a trade-off with each apartment changes none of them" {
  offered = with_offer(rent_and_size([[[[0, 0], [2, 2]]]]), middling)
  expect offered.versions == [[[[0, 0], [2, 2], [1, 1]]]]
  expect offered.level_counts == [[1, 1, 1], [1, 1, 1]]
}

test "only the questions that the offer would spoil are changed, and the counts follow" {
  offered =
    with_offer(rent_and_size([[[[2, 2], [0, 0]]], [[[1, 1], [0, 0]], [[0, 1], [2, 2]]]]), middling)
  expect offered.versions[0] == [[[2, 2], [0, 0], [1, 1]]]
  expect offered.versions[1] == [[[2, 2], [0, 0], [1, 1]], [[0, 0], [2, 2], [1, 1]]]
  expect offered.level_counts == [[3, 3, 3], [3, 3, 3]]
}

test "a replacement doesn't repeat an earlier or a later question, if it has a choice" {
  original = brands(5, [[[[0], [1]], [[1], [0]], [[2], [1]]]])
  version = with_offer(original, [("brand", "A")]).versions[0]
  expect version.map(question => question.sorted()).sorted()
    == [[[0], [1], [2]], [[0], [1], [3]], [[0], [1], [4]]]
}

// For the studies in samples.tests, whose levels are named by their numbers.
fn with_levels(original: Design, offer: Alternative) -> Design {
  features = original.study.features
  with_offer(original, List.filled_by(offer.size, at => (features[at].name, "{offer[at]}")))
}

fn replaced_count(question: Question, original: Question) -> Int {
  List.filled_by(original.size, at => question[at] != original[at]).count(differs => differs)
}

test "an earlier question gives way to a later one that has no other replacements" {
  first: Question = [[1, 1, 0], [2, 0, 2], [0, 2, 1]]
  second: Question = [[1, 2, 2], [2, 1, 0], [3, 0, 1]]
  original: Version = each([first, second], [second, first])
  version = with_levels(Design.review(ordered([4, 3, 3]), [original]), [1, 2, 2]).versions[0]
  expect version[0].sorted() != version[1].sorted()
  for at, question in original {
    expect replaced_count(version[at], question) == if question == first { 2 } else { 1 }
  }
}

// Every fair question with the offer and this many others, with its alternatives sorted.
fn every_question(study: Study, offer: Alternative, size: Int) -> List<Question> {
  others = every_alternative(study).filter(other => other != offer)
  var sets: List<Question> = [[]]
  for _ in 0..size {
    sets = sets.flat_map(start => {
      others.filter(next => start.all(each => each < next)).map(next => start + [next])
    })
  }

  sets.map(set => (set + [offer]).sorted()).filter(each => rules.find_fault(study, each) is none)
}

// Any question that isn't in the version would have to replace more than a repeated one did.
fn check_no_needless_repeat(original: Design, offer: Alternative, size: Int) {
  offered = with_levels(original, offer) catch OfferError(:no_room(_, _) | :forbidden) { return }
  possible = every_question(original.study, offer, size)
  for number, version in offered.versions {
    asked = version.map(question => question.sorted())
    for at, was in original.versions[number] {
      if asked.count(other => other == asked[at]) == 1 { continue }
      for other in possible.filter(each => not asked.has(each)) {
        expect was.count(each => each == offer or not other.has(each))
          > replaced_count(version[at], was)
      }
    }
  }
}

test "no repeat is left that other replacements in one question would remove" (seed: Int) {
  var rng = random.new(seed)
  (features, forbidden) = tiny_inputs(edit rng)
  study = each(Study.new(features, forbidden), ordered(List.filled_by(3, _ => rng.between(2, 4))))
  size = rng.between(2, 3)
  version = List.filled(rng.between(2, 12), size)
    .filter_map(_ => sampling.random_question(study, size, edit rng))
  offer = rng.sample(every_alternative(study), 1)[0]
  check_no_needless_repeat(Design.review(study, [version]), offer, size)
}

test "nor is one left in 300 drawn versions" {
  set_time_limit(120s)
  plan = Plan { versions: 300, questions: 12, alternatives: 3, seed: 1 }
  cases: List<(List<Int>, Alternative)> = [([4, 3, 3], [1, 2, 2]), ([3, 3, 3, 2], [0, 0, 1, 0])]
  (level_counts, offer) = each(cases)
  drawn = drawing.draw(ordered(level_counts), plan)
  expect with_levels(drawn, offer) succeeds
  check_no_needless_repeat(drawn, offer, 3)
}

test "with two ordered features, no number of questions makes up for the offer" {
  (versions, questions) = each((20, 8), (100, 20))
  drawn = drawing.draw(ordered([5, 5]), Plan { versions, questions, alternatives: 2, seed: 1 })
  expect respondents.needed(drawn, 0.1, []) succeeds
  expect respondents.needed(with_levels(drawn, [2, 2]), 0.1, []) fails :unmeasurable(_)
}

test "a third feature does, or one with no order, or some versions without the offer" {
  plan = Plan { versions: 20, questions: 8, alternatives: 2, seed: 1 }
  expect with_levels(drawing.draw(ordered([5, 5, 2]), plan), [2, 2, 0]).confounds == []

  one_order = study_of([(5, :best_first), (5, :unordered)])
  expect with_levels(drawing.draw(one_order, plan), [2, 2]).confounds == []

  drawn = drawing.draw(ordered([5, 5]), plan)
  mixed = with_levels(drawn, [2, 2]).versions[..10] + drawn.versions[10..]
  expect Design.review(drawn.study, mixed).confounds == []
}

test "where a feature has no order, an alternative that's no trade-off with the offer stays" {
  study = study_of([(3, :best_first), (3, :best_first), (3, :best_first), (2, :unordered)])
  drawn = drawing.draw(study, Plan { versions: 100, questions: 12, alternatives: 3, seed: 1 })
  offered = with_levels(drawn, [1, 1, 1, 0])
  expect drawn.versions.sum(version => dull_count(study.features, version)) == 0
  expect offered.versions.sum(version => dull_count(study.features, version)) == 925
}

test "a forbidden offer is refused, unless nobody would be shown it" {
  expect with_offer(rent_and_size([[], [[[0, 0], [2, 2]]]], [middling]), middling) fails :forbidden
  expect with_offer(rent_and_size([[], []], [middling]), middling).versions == [[], []]
}

test "an offer that's best or worst on everything is refused" {
  offer: List<(Text, Text)> =
    each([("rent", "$900"), ("size", "2 bedrooms")], [("rent", "$1,500"), ("size", "studio")])
  expect with_offer(rent_and_size([[[[0, 0], [2, 2]]]]), offer) fails :no_room(0, 0)
}

test "the first question that has no room is named" {
  full: Question = [[0, 0], [1, 1], [2, 2]]
  expect with_offer(
    rent_and_size([[], [[[0, 0], [1, 1]], [[0, 0], [2, 2]], full, full]]),
    middling,
  ) fails :no_room(1, 2)
  expect "{OfferError.no_room(1, 2)}"
    == "question 2 of version 1 has no room for the offer: whichever alternatives it had, "
      + "one would be repeated, forbidden or plainly better than others"
}

test "running out of steps isn't taken for a lack of room" {
  original = rent_and_size([[[[0, 0], [2, 2]], [[0, 0], [1, 1]]]])
  expect add_offer(original, middling, 0) fails :gave_up(0, 1, 0)
  expect add_offer(original, middling, each(100, Int.max_value())) succeeds
  expect add_offer(original, middling, -1) fails :negative_search_limit
}
