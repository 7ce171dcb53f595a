// A price in steps of a dollar has millions of comparisons, and a short survey measures 30 of them.
// Sharpens that survey, and works out its errors.

import choices { Plan, Study }
import ./support { check_time, feature }

fn main() {
  study = Study.new([feature("price", 3000)])
  design = choices.draw(study, Plan { versions: 1, questions: 30, alternatives: 2, seed: 1 })
  start = Clock.monotonic()
  errors = choices.standard_errors(choices.sharpen(design, 1), 1)
  check_time("3,000 levels", start, 30s)
  if errors.count(error => error.value is not none) < 30 { panic("a comparison was lost") }
}
