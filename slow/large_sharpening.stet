// Times sharpening at a commercial study's size, with and without guesses. With none there's almost
// nothing to gain, so the search is always up against its bars, and is at its slowest.

import choices { Design, Guess, Study }
import ../test/support { check_time, eight_features, large_plan }

fn timed_sharpen(design: Design, guesses: [Guess], effort: Int) -> Design {
  start = Clock.monotonic()
  sharp = choices.sharpen(design, 1, guesses, effort)
  check_time("{guesses.size} guesses, and an effort of {effort}", start, 60s)
  sharp
}

fn main() {
  design = choices.draw(Study.new(eight_features()), large_plan)
  guesses = [Guess { feature: "1", worths: [0.0, -0.5, -1.0, -1.5, -2.0] }]
  _ = timed_sharpen(design, [], 200)
  if timed_sharpen(design, guesses, 200) == design { panic("nothing was gained") }
  if timed_sharpen(design, guesses, 0) != design { panic("the questions changed") }
}
