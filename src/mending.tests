import random
import ./samples { every_alternative, has_filling, ordered, study_of, unordered }
import ./cases { ragged }
import ./sampling

fn mended(study: Study, question: Question, offer: Alternative) -> Question? {
  mend(study, question, offer, Asked.new([]), 20_000_000, 1)
}

test "an alternative that's the same as the offer is replaced in its place" {
  expect mended(unordered([4]), [[3], [1], [0]], [1]) == [[3], [2], [0], [1]]
  expect mended(unordered([4], [[("a", "2")]]), [[3], [1], [0]], [1]) is none
}

test "an alternative that's no trade-off with the offer is replaced by one like it" {
  expect mended(ordered([9, 9]), [[5, 7], [6, 0]], [4, 1]) == [[3, 7], [6, 0], [4, 1]]
}

test "an offer that would be plainly best gets a rival" {
  study = study_of([(2, :unordered), (3, :best_first), (3, :best_first)])
  expect mended(study, [[0, 1, 2], [0, 2, 1]], [0, 0, 0]) is some(question)
    and question.count(alternative => alternative[0] == 1) >= 1
}

test "more alternatives than exist are refused without a search" {
  study = unordered([3, 3, 3])
  expect mend(study, every_alternative(study), [1, 1, 1], Asked.new([]), 0, 1) is none
}

test "a question is mended exactly when one of its size can have the offer" (seed: Int) {
  var rng = random.new(seed)
  design = ragged(edit rng)
  all = every_alternative(design.study)
  offer = all[rng.below(all.size)]
  for question in design.versions.flat_map(version => version).first_items(2) {
    if mended(design.study, question, offer) is some(longer) {
      expect longer.size == question.size + 1 and longer.last() == offer
      expect rules.find_fault(design.study, longer) is none
    } else {
      expect not has_filling(design.study, [offer], question.size + 1, all)
    }
  }
}

test "an alternative that leaves no room for a new one is replaced, and the others stay" {
  // [0, 3] is a trade-off with the offer, but the only fair question of five is the diagonal.
  expect mended(ordered([5, 5]), [[3, 1], [0, 3], [2, 2], [4, 0]], [2, 2]) is some(question)
    and (question[0], question[3]) == ([3, 1], [4, 0])
    and question[1..3].sorted() == [[0, 4], [1, 3]]
}

// Tries every subset of the question, with every way to fill it.
fn most_keepable(study: Study, question: Question, offer: Alternative) -> Int? {
  others = every_alternative(study).filter(each => {
    not rules.is_forbidden(study, each) and rules.can_share(study, each, offer)
  })

  var subsets: List<Question> = [[]]
  for alternative in question {
    subsets = subsets + subsets.map(kept => kept + [alternative])
  }

  largest = subsets
    .sorted_by(kept => -kept.size)
    .first_where(kept => has_filling(study, kept + [offer], question.size + 1, others))
  largest.map(kept => kept.size)
}

fn check_keeps_most(study: Study, question: Question, offer: Alternative) {
  kept = mended(study, question, offer).map(longer => {
    List.filled_by(question.size, at => longer[at] == question[at]).count(is_kept => is_kept)
  })

  expect kept == most_keepable(study, question, offer)
}

test "as many alternatives as possible keep their places" (seed: Int) {
  var rng = random.new(seed)
  design = ragged(edit rng)
  question = design.versions.flat_map(version => version).first() else return
  check_keeps_most(design.study, question, rng.sample(every_alternative(design.study), 1)[0])
}

// This is where the first fair question that's found often isn't the best.
test "as many as possible are kept where there's little room" (seed: Int) {
  var rng = random.new(seed)
  study = ordered([3, 3, 3])
  question = sampling.random_question(study, 4, edit rng) else return
  check_keeps_most(study, question, each([0, 1, 1], [2, 0, 2], [0, 2, 0]))
}

// With two ordered features, the trade-offs with an offer lie in two rectangles, and each has room
// for as many alternatives as its shorter side.
test "a question of up to 14 alternatives is mended wherever there's room" (seed: Int) {
  var rng = random.new(seed)
  size = rng.between(5, 14)
  last = size + rng.between(0, size)
  study = ordered([last + 1, last + 1])
  question = sampling.search(study, size, edit rng, 20_000_000) else panic("no question")
  offers = every_alternative(study).filter(levels => {
    min(levels[0], last - levels[1]) + min(last - levels[0], levels[1]) >= size
  })

  expect mended(study, question, offers[rng.below(offers.size)]) is not none
}

test "a repeat is avoided by keeping another alternative, unless the steps run out" {
  // The offer is plainly best with these two, and just one alternative of another brand is allowed.
  study = study_of(
    [(2, :unordered), (3, :best_first)],
    [[("a", "1"), ("b", "0")], [("a", "1"), ("b", "1")]],
  )
  question: Question = [[0, 1], [0, 2]]
  repeat: Question = [[0, 1], [1, 2], [0, 0]]
  other: Question = [[1, 2], [0, 2], [0, 0]]
  asked = Asked.new([repeat])
  expect mend_differently(study, question, [0, 0], repeat, asked, 1000, 1) == other
  expect mend_differently(study, question, [0, 0], repeat, asked, 5, 1) is none

  both = Asked.new([repeat, other])
  expect mend_differently(study, question, [0, 0], repeat, both, Int.max_value(), 1) is none
}
