// Asks for questions that no search could settle, and expects the default search limit to end each
// try within seconds.

import choices { Feature, Order, Plan, Study }

fn feature(name: Str, level_count: Size, order: Order) -> Feature {
  Feature { name, levels: List.filled_by(level_count, level => "{level}"), order }
}

fn check_gives_up(features: [Feature], alternatives: Int, forbidden: [List<(Text, Text)>] = []) {
  start = Clock.monotonic()
  plan = Plan { versions: 1, questions: 1, alternatives, seed: 1 }
  _ = choices.draw(Study.new(features, forbidden), plan) catch choices.DrawError(:gave_up(_)) {
    if Clock.monotonic() - start > 60s { panic("too slow to give up on {alternatives}") }
    return
  }

  panic("drew {alternatives} alternatives")
}

fn main() {
  check_gives_up(List.filled_by(32, at => feature("{at}", 4, :unordered)), Int.max_value())
  check_gives_up(List.filled_by(12, at => feature("{at}", 4, :unordered)), 4.pow(12))
  check_gives_up(List.filled_by(12, at => feature("{at}", 4, :best_first)), 1_000_000)

  // With just one brand allowed, each question is only found unfair once it's full.
  priced = [feature("brand", 2, :unordered), feature("price", 100, :best_first)]
  check_gives_up(priced, 30, [[("brand", "1")]])

  // There are too few alternatives. None is allowed either, but only the last two features show
  // that.
  var every_pair = List<List<(Text, Text)>>()
  for at in 0..16 { every_pair.push([("18", "{at / 4}"), ("19", "{at % 4}")]) }
  check_gives_up(
    List.filled_by(20, at => feature("{at}", 4, :unordered)),
    Int.max_value(),
    every_pair,
  )
}
