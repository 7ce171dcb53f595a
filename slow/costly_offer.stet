// Checks README.md's warning that an offer near the best can triple the respondents.

import choices { Study }
import ../test/support { eight_features, large_plan, with_offer }

fn main() {
  design = choices.draw(Study.new(eight_features(:best_first)), large_plan)
  sharp = choices.sharpen(design, 1)
  offered = with_offer(sharp, [0, 0, 0, 0, 0, 0, 1, 0])
  before = choices.respondents_needed(sharp, 0.05)
  after = choices.respondents_needed(offered, 0.05)
  if (before, after) != (356, 1106) { panic("the offer took {before} respondents to {after}") }
}
