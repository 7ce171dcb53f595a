// What the scripts here and in slow/ share.

import choices { Design, Feature, Guess, Order, Plan }

// Its levels are named 0, 1, 2 and so on.
pub fn feature(name: Str, level_count: Size, order: Order = :unordered) -> Feature {
  Feature { name, levels: List.filled_by(level_count, level => "{level}"), order }
}

// The features are named by their numbers too.
pub fn numbered_features(level_counts: [Size], order: Order = :unordered) -> List<Feature> {
  List.filled_by(level_counts.size, at => feature("{at}", level_counts[at], order))
}

// For a study of numbered features.
pub fn with_offer(design: Design, levels: [Int]) -> Design {
  choices.add_offer(design, List.filled_by(levels.size, at => ("{at}", "{levels[at]}")))
}

// These features and this plan are as large as a commercial study's.
pub fn eight_features(order: Order = :unordered) -> List<Feature> {
  numbered_features([5, 5, 4, 4, 3, 3, 2, 2], order)
}

pub const large_plan = Plan { versions: 300, questions: 12, alternatives: 4, seed: 1 }

// These respondents have to measure every comparison.
pub fn largest_error(design: Design, respondents: Int, guesses: [Guess]) -> F64 {
  errors = choices.standard_errors(design, respondents, guesses)
  errors.map(error => error.value else panic("{error}")).max() else panic("no comparisons")
}

// Checks that nothing is confounded, and how many respondents a target of 0.1 needs.
pub fn check_needs(design: Design, least: Int, most: Int) {
  if not design.confounds.is_empty() { panic("{design.confounds[0]}") }

  needed = choices.respondents_needed(design, 0.1)
  if not least <= needed <= most {
    panic("{needed} respondents are needed, not {least} to {most}")
  }
}

pub fn check_time(job: Str, start: MonotonicTime, limit: Duration) {
  taken = Clock.monotonic() - start
  if taken > limit { panic("{job} took {taken}") }
  Console.print("{job}: {taken}")
}
