// Draws a commercial study's design, as it is and with a level that needs one other.

import choices { Plan, Study }
import ./support { check_needs, eight_features, large_plan }

fn main() {
  free = choices.draw(Study.new(eight_features()), large_plan)
  check_needs(free, 1, 90)
  for counts in free.level_counts {
    if counts.min() != counts.max() { panic("uneven counts: {counts}") }
  }

  tied = Study.new(eight_features(), [[("7", "1"), ("4", "0")], [("7", "1"), ("4", "1")]])
  check_needs(choices.draw(tied, Plan { ..large_plan, effort: 0 }), 117, 117)
  check_needs(choices.draw(tied, large_plan), 1, 140)
}
