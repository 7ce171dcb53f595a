// Sharpening checks every number of respondents, but its time mustn't grow with the square of the
// versions.

import choices { Plan, Study }
import ./support { check_time, feature }

fn main() {
  study = Study.new([feature("price", 4), feature("brand", 3), feature("color", 2)])
  plan = Plan { versions: 20_000, questions: 8, alternatives: 2, seed: 1, effort: 0 }
  design = choices.draw(study, plan)
  start = Clock.monotonic()
  sharp = choices.sharpen(design, 1, effort: 3)
  check_time("20,000 versions", start, 20s)
  if sharp == design { panic("nothing was gained") }
}
