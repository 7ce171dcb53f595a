// Counts respondents for, and sharpens, a design as large as a commercial study's.

import choices { Guess, Study }
import ./support { check_time, eight_features, large_plan, largest_error }

fn main() {
  design = choices.draw(Study.new(eight_features()), large_plan)
  guesses = [Guess { feature: "0", worths: [0.0, 1.0, 2.0, 3.0, 4.0] }]

  var start = Clock.monotonic()
  if largest_error(design, 1_000_000_000, []) > 0.0001 { panic("a billion should be plenty") }
  check_time("the errors", start, 1s)

  start = Clock.monotonic()
  needed = choices.respondents_needed(design, 0.01, guesses)
  check_time("the respondents needed", start, 1s)
  if not largest_error(design, needed, guesses)
      <= 0.01
      < largest_error(design, needed - 1, guesses) {
    panic("{needed} isn't the fewest")
  }

  start = Clock.monotonic()
  sharp = choices.sharpen(design, 1, guesses)
  check_time("sharpening", start, 60s)
  if choices.respondents_needed(sharp, 0.01, guesses) > needed / 2 { panic("it's hardly sharper") }
}
