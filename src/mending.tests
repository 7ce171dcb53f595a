import random
import ./samples { every_alternative, has_filling, ordered, study_of, unordered }
import ./cases { ragged }
import ./sampling

fn mended(study: Study, question: Question, offer: Alternative) -> Question? {
  mend(study, question, offer, 20_000_000, 1)
}

test "an alternative that's the same as the offer is replaced in its place" {
  expect mended(unordered([4]), [[3], [1], [0]], [1]) == [[3], [2], [0], [1]]
  expect mended(unordered([4], [[("a", "2")]]), [[3], [1], [0]], [1]) is none
}

test "an alternative that's no trade-off with the offer is replaced by one like it" {
  expect mended(ordered([9, 9]), [[5, 7], [6, 0]], [4, 1]) == [[3, 7], [6, 0], [4, 1]]
}

test "an offer that would be plainly best gets a rival" {
  study = study_of([(2, :unordered), (3, :best_first), (3, :best_first)])
  expect mended(study, [[0, 1, 2], [0, 2, 1]], [0, 0, 0]) is some(question)
    and question.count(alternative => alternative[0] == 1) >= 1
}

test "more alternatives than exist are refused without a search" {
  study = unordered([3, 3, 3])
  expect mend(study, every_alternative(study), [1, 1, 1], 0, 1) is none
}

test "a question is mended exactly when one of its size can have the offer" (seed: Int) {
  var rng = random.new(seed)
  design = ragged(edit rng)
  all = every_alternative(design.study)
  offer = all[rng.below(all.size)]
  for question in design.versions.flat_map(version => version).first_items(2) {
    if mended(design.study, question, offer) is some(longer) {
      expect longer.size == question.size + 1 and longer.last() == offer
      expect rules.find_fault(design.study, longer) is none
    } else {
      expect not has_filling(design.study, [offer], question.size + 1, all)
    }
  }
}

// With two ordered features, the trade-offs with an offer lie in two rectangles, and each has room
// for as many alternatives as its shorter side.
test "a question of up to 14 alternatives is mended wherever there's room" (seed: Int) {
  var rng = random.new(seed)
  size = rng.between(5, 14)
  last = size + rng.between(0, size)
  study = ordered([last + 1, last + 1])
  question = sampling.search(study, size, edit rng, 20_000_000) else panic("no question")
  offers = every_alternative(study).filter(levels => {
    min(levels[0], last - levels[1]) + min(last - levels[0], levels[1]) >= size
  })

  expect mended(study, question, offers[rng.below(offers.size)]) is not none
}
