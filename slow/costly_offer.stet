// Checks README.md's warning that an offer near the best can triple the respondents.

import choices { Feature, Plan, Study }

fn main() {
  level_counts = [5, 5, 4, 4, 3, 3, 2, 2]
  study = Study.new(List.filled_by(8, at => {
    levels = List.filled_by(level_counts[at], level => "{level}")
    Feature { name: "{at}", levels, order: :best_first }
  }))

  design = choices.draw(study, Plan { versions: 300, questions: 12, alternatives: 4, seed: 1 })
  sharp = choices.sharpen(design, 1)
  offered = choices.add_offer(sharp, List.filled_by(8, at => ("{at}", "{Int(at == 6)}")))
  before = choices.respondents_needed(sharp, 0.05)
  after = choices.respondents_needed(offered, 0.05)
  if (before, after) != (356, 1106) { panic("the offer took {before} respondents to {after}") }
}
