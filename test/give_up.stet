// Asks for questions that are far too large, and expects the default search limit to end each try
// within seconds.

import choices { Feature, Order, Plan, Study }

fn feature(name: Str, level_count: Size, order: Order) -> Feature {
  Feature { name, levels: List.filled_by(level_count, level => "{level}"), order }
}

fn check_gives_up(features: [Feature], alternatives: Int, forbidden: [List<(Text, Text)>] = []) {
  start = Clock.monotonic()
  plan = Plan { versions: 1, questions: 1, alternatives, seed: 1 }
  _ = choices.draw(Study.new(features, forbidden), plan) catch choices.DrawError(:gave_up(_)) {
    if Clock.monotonic() - start > 60s { panic("too slow to give up on {alternatives}") }
    return
  }

  panic("drew {alternatives} alternatives")
}

fn main() {
  check_gives_up(List.filled_by(12, at => feature("{at}", 4, :unordered)), Int.max_value())
  check_gives_up(List.filled_by(12, at => feature("{at}", 4, :best_first)), 1_000_000)

  // With just one brand allowed, each question is only found unfair once it's full.
  priced = [feature("brand", 2, :unordered), feature("price", 100, :best_first)]
  check_gives_up(priced, 30, [[("brand", "1")]])
}
