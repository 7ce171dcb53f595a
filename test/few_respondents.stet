// Sharpens designs that have more versions than they need respondents.

import choices { Design, Feature, Guess, Plan, Study }
import ./support { feature, largest_error }

const targets = [0.05, 0.1, 0.15, 0.2]

fn drawn(features: [Feature], questions: Int, alternatives: Int) -> Design {
  choices.draw(Study.new(features), Plan { versions: 300, questions, alternatives, seed: 1 })
}

fn check_error(design: Design, respondents: Int, guesses: [Guess], expected: Str) {
  error = largest_error(design, respondents, guesses)
  if error.to_fixed(expected.size - 2) != expected { panic("{error} isn't {expected}") }
}

fn checked_sharpen(design: Design, guesses: [Guess]) -> Design {
  sharp = choices.sharpen(design, 1, guesses)
  for respondents in 1..=design.versions.size {
    before = largest_error(design, respondents, guesses)
    after = largest_error(sharp, respondents, guesses)
    if after > before {
      panic("with {respondents}, the error rose from {before} to {after}")
    }
  }

  sharp
}

// `as_drawn` and `at_most` have the respondents for each target, before and after sharpening.
fn check_needed(design: Design, guesses: [Guess], as_drawn: [Int], at_most: [Int]) {
  sharp = checked_sharpen(design, guesses)
  for at, target in targets {
    before = choices.respondents_needed(design, target, guesses)
    after = choices.respondents_needed(sharp, target, guesses)
    if before != as_drawn[at] or after > at_most[at] {
      panic("{target} needed {before} respondents, and now needs {after}")
    }
  }
}

fn check_laptops() {
  features = [
    feature("memory", 3, :worst_first),
    feature("storage", 4, :worst_first),
    feature("price", 4, :best_first),
    feature("brand", 3),
    feature("color", 2),
  ]

  guesses = [
    Guess { feature: "memory", worths: [0.0, 0.2, 0.4] },
    Guess { feature: "storage", worths: [0.0, 0.2, 0.4, 0.6] },
    Guess { feature: "price", worths: [0.0, -0.2, -0.4, -0.6] },
  ]

  design = drawn(features, 12, 2)
  check_error(design, 1, guesses, "1.488")
  check_error(design, 100, guesses, "0.1061")
  check_needed(design, guesses, as_drawn: [446, 113, 50, 29], at_most: [446, 113, 50, 29])
}

fn check_phones() {
  features = [
    feature("brand", 4),
    feature("price", 4, :best_first),
    feature("battery", 3, :worst_first),
    feature("color", 2),
  ]

  guesses = [
    Guess { feature: "price", worths: [0.0, -0.5, -1.0, -1.5] },
    Guess { feature: "battery", worths: [0.0, 0.5, 1.0] },
  ]

  design = drawn(features, 12, 3)
  check_needed(design, guesses, as_drawn: [501, 125, 56, 32], at_most: [400, 100, 46, 28])
}

fn check_coffee() {
  design = drawn([feature("brand", 4), feature("price", 4, :best_first), feature("roast", 2)], 8, 2)
  guesses = [Guess { feature: "price", worths: [0.0, -0.3, -0.6, -0.9] }]
  check_error(design, 1, guesses, "2.375")
  _ = checked_sharpen(design, guesses)
}

fn main() {
  check_laptops()
  check_phones()
  check_coffee()
}
