// Reports on studies with thousands of levels, most of which a short survey leaves unmeasured.

import choices { Feature, Plan, Study }
import ./support { check_time, feature, numbered_features }

// Each takes about a second. Work that grew with the cube of the levels would take over a minute.
const time_limit = 15s

// Returns how many effects are unmeasured.
fn draw_in_time(features: [Feature], questions: Int, alternatives: Int) -> Int {
  start = Clock.monotonic()
  plan = Plan { versions: 1, questions, alternatives, seed: 1 }
  design = choices.draw(Study.new(features), plan)
  check_time("{features.size} features in {questions} questions", start, time_limit)
  design.confounds.count(confound => confound is :unmeasured(_))
}

fn main() {
  // However the levels are divided among the features, each that's shown is shown once.
  for feature_count in [1, 2, 10] {
    features = numbered_features(List.filled(feature_count, 3000 / feature_count))
    for questions in [1, 30] {
      unmeasured = draw_in_time(features, questions, 2)
      if unmeasured != 3000 - feature_count * questions * 2 { panic("{unmeasured} are unmeasured") }
    }
  }

  // A price in steps of a dollar. Each of the 48 alternatives has its own.
  priced = [feature("price", 3000, :best_first), feature("brand", 5, :unordered)]
  if draw_in_time(priced, 12, 4) != 3000 - 48 { panic("the wrong prices are unmeasured") }
}
