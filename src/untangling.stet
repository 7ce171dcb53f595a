// Gives up a little balance where that lets more effects be told apart.
//
// The best balance can itself confound effects. If two yes-or-no features may not both be yes, then
// each is only yes half of the time if it's always the opposite of the other.

import random { Rng }
import ./blind_spots { BlindSpots }
import ./checked
import ./design { Version }
import ./draft { Cost, Draft }
import ./rules
import ./swaps

// Any swap that helps will do, so this needs less effort than balancing does.
const max_effort = 10

// `earlier` has the blind spots that the earlier versions left. Returns those that this one leaves.
pub fn untangle(edit draft: Draft, earlier: BlindSpots, effort: Int, edit rng: Rng) -> BlindSpots {
  proved require draft.is_settled() and earlier.features == draft.study.features
  claim draft.is_settled() and result.features == earlier.features

  // Each alternative after a question's first can remove one blind spot at most.
  removable = checked.multiply(draft.question_count, draft.question_size - 1)
  fewest = max(0, earlier.count() - removable)
  tries = checked.multiply(min(effort, max_effort), draft.cell_count())

  var spots = earlier.after(draft.questions)
  for _ in fewest..spots.count() {
    if spots.count() == fewest { break }
    better = cheapest_improvement(edit draft, earlier, spots, tries, edit rng) else break
    for at, question in better { draft.set_question(at, question) }

    draft.keep()
    spots = earlier.after(draft.questions)
  }

  spots
}

// Looks for swaps that leave fewer blind spots, and returns the version that the cheapest one
// makes.
fn cheapest_improvement(
  edit draft: Draft,
  earlier: BlindSpots,
  current: BlindSpots,
  tries: Int,
  edit rng: Rng,
) -> Version? {
  proved require draft.is_settled()
  proved require earlier.features == draft.study.features and current.features == earlier.features
  claim draft.is_settled()
  claim if result is some(version) {
    design.has_size(version, draft.question_count, draft.question_size)
      and rules.are_fair(draft.study, version)
  }

  var best: Version? = none
  var limit = Cost { blemishes: Int.max_value() }
  for _ in 0..tries {
    swaps.try_swap(edit draft, edit rng)

    // A swap that reveals one blind spot may open another, but recounting them is slow, so it's
    // last.
    if draft.changed_questions().any(at => current.is_reduced_by(draft.questions[at]))
        and draft.cost_within(limit) is some(cost)
        and cost < limit
        and earlier.after(draft.questions).count() < current.count() {
      best = draft.questions
      limit = cost
    }

    draft.undo()
  }

  best
}
