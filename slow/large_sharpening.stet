// Times sharpening at a commercial study's size, with and without guesses. With none there's almost
// nothing to gain, so the search is always up against its bars, and is at its slowest.

import choices { Design, Feature, Guess, Plan, Study }

fn timed_sharpen(design: Design, guesses: [Guess], effort: Int) -> Design {
  start = Clock.monotonic()
  sharp = choices.sharpen(design, 1, guesses, effort)
  taken = Clock.monotonic() - start
  if taken > 60s { panic("sharpening took {taken}") }
  Console.print("{guesses.size} guesses, and an effort of {effort}: {taken}")
  sharp
}

fn main() {
  level_counts = [5, 5, 4, 4, 3, 3, 2, 2]
  features = List.filled_by(8, at => {
    Feature { name: "{at}", levels: List.filled_by(level_counts[at], level => "{level}") }
  })

  plan = Plan { versions: 300, questions: 12, alternatives: 4, seed: 1 }
  design = choices.draw(Study.new(features), plan)
  guesses = [Guess { feature: "1", worths: [0.0, -0.5, -1.0, -1.5, -2.0] }]
  _ = timed_sharpen(design, [], 200)
  if timed_sharpen(design, guesses, 200) == design { panic("nothing was gained") }
  if timed_sharpen(design, guesses, 0) != design { panic("the questions changed") }
}
