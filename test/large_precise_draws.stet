// Draws a commercial study's design, as it is and with a level that needs one other.

import choices { Design, Feature, Plan, Study }

fn check_needs(design: Design, least: Int, most: Int) {
  if not design.confounds.is_empty() { panic("{design.confounds[0]}") }

  needed = choices.respondents_needed(design, 0.1)
  if not least <= needed <= most {
    panic("{needed} respondents are needed, not {least} to {most}")
  }
}

fn main() {
  level_counts = [5, 5, 4, 4, 3, 3, 2, 2]
  features = List.filled_by(8, at => {
    Feature { name: "{at}", levels: List.filled_by(level_counts[at], level => "{level}") }
  })

  plan = Plan { versions: 300, questions: 12, alternatives: 4, seed: 1 }
  free = choices.draw(Study.new(features), plan)
  check_needs(free, 1, 90)
  for counts in free.level_counts {
    if counts.min() != counts.max() { panic("uneven counts: {counts}") }
  }

  tied = Study.new(features, [[("7", "1"), ("4", "0")], [("7", "1"), ("4", "1")]])
  check_needs(choices.draw(tied, Plan { ..plan, effort: 0 }), 117, 117)
  check_needs(choices.draw(tied, plan), 1, 140)
}
