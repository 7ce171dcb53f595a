// Asks for questions that no search could settle, and expects the default search limit to end each
// try within seconds.

import choices { Feature, Plan, Study }
import ./support { check_time, feature, numbered_features }

fn check_gives_up(features: [Feature], alternatives: Int, forbidden: [List<(Text, Text)>] = []) {
  start = Clock.monotonic()
  plan = Plan { versions: 1, questions: 1, alternatives, seed: 1 }
  _ = choices.draw(Study.new(features, forbidden), plan) catch choices.DrawError(:gave_up(_)) {
    check_time("giving up on {alternatives}", start, 60s)
    return
  }

  panic("drew {alternatives} alternatives")
}

fn main() {
  check_gives_up(numbered_features(List.filled(32, 4)), Int.max_value())
  check_gives_up(numbered_features(List.filled(12, 4)), 4.pow(12))
  check_gives_up(numbered_features(List.filled(12, 4), :best_first), 1_000_000)

  // With just one brand allowed, each question is only found unfair once it's full.
  priced = [feature("brand", 2, :unordered), feature("price", 100, :best_first)]
  check_gives_up(priced, 30, [[("brand", "1")]])

  // There are too few alternatives. None is allowed either, but only the last two features show
  // that.
  var every_pair = List<List<(Text, Text)>>()
  for at in 0..16 { every_pair.push([("18", "{at / 4}"), ("19", "{at % 4}")]) }
  check_gives_up(numbered_features(List.filled(20, 4)), Int.max_value(), every_pair)
}
