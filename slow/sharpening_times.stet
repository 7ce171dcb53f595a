// Times the two slow kinds of sharpening that README.md gives figures for: a feature with many
// levels, and questions with many alternatives.

import choices { Feature, Plan, Study }
import ../test/support { feature }

fn time_sharpening(name: Str, features: [Feature], versions: Int, alternatives: Int) {
  design =
    choices.draw(Study.new(features), Plan { versions, questions: 12, alternatives, seed: 1 })
  start = Clock.monotonic()
  sharp = choices.sharpen(design, 1)
  taken = Clock.monotonic() - start
  before = choices.respondents_needed(design, 0.1)
  after = choices.respondents_needed(sharp, 0.1)
  Console.print("{name}: {taken}, from {before} respondents to {after}")
}

fn main() {
  time_sharpening("200 levels", [feature("a", 200), feature("b", 3), feature("c", 3)], 50, 4)
  time_sharpening(
    "30 alternatives",
    [feature("brand", 30), feature("price", 5, :best_first)],
    30,
    30,
  )
}
