// Reports on a study with a price in steps of a dollar, which leaves thousands of effects
// unmeasured.

import choices { Feature, Order, Plan, Study }

fn feature(name: Str, level_count: Size, order: Order) -> Feature {
  Feature { name, levels: List.filled_by(level_count, level => "{level}"), order }
}

fn main() {
  study = Study.new([feature("price", 3000, :best_first), feature("brand", 5, :unordered)])
  start = Clock.monotonic()
  design = choices.draw(study, Plan { versions: 1, questions: 12, alternatives: 4, seed: 1 })
  took = Clock.monotonic() - start
  if took > 15s { panic("took {took}") }

  // Each of the 48 alternatives has its own price.
  unmeasured = design.confounds.count(confound => confound is :unmeasured(_))
  if unmeasured != 3000 - 48 { panic("{unmeasured} effects are unmeasured") }
}
