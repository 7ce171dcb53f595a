// Counts respondents for, and sharpens, a design as large as a commercial study's.

import choices { Design, Feature, Guess, Plan, Study }

fn feature(name: Str, level_count: Size) -> Feature {
  Feature { name, levels: List.filled_by(level_count, level => "{level}") }
}

fn check_time(job: Str, start: MonotonicTime, limit: Duration) {
  taken = Clock.monotonic() - start
  if taken > limit { panic("{job} took {taken}") }
  Console.print("{job}: {taken}")
}

fn largest_error(design: Design, respondents: Int, guesses: [Guess]) -> F64 {
  errors = choices.standard_errors(design, respondents, guesses)
  errors.map(error => error.value else panic("{error}")).max() else panic("no comparisons")
}

// A price in steps of a dollar has millions of comparisons, and a short survey measures 30 of them.
fn check_many_levels() {
  study = Study.new([feature("price", 3000)])
  design = choices.draw(study, Plan { versions: 1, questions: 30, alternatives: 2, seed: 1 })
  start = Clock.monotonic()
  errors = choices.standard_errors(choices.sharpen(design, 1), 1)
  check_time("3,000 levels", start, 30s)
  if errors.count(error => error.value is not none) < 30 { panic("a comparison was lost") }
}

// Every number of respondents is checked, but the time mustn't grow with the square of the
// versions.
fn check_many_versions() {
  study = Study.new([feature("price", 4), feature("brand", 3), feature("color", 2)])
  plan = Plan { versions: 20_000, questions: 8, alternatives: 2, seed: 1, effort: 0 }
  design = choices.draw(study, plan)
  start = Clock.monotonic()
  sharp = choices.sharpen(design, 1, effort: 3)
  check_time("20,000 versions", start, 20s)
  if sharp == design { panic("nothing was gained") }
}

fn main() {
  check_many_levels()
  check_many_versions()

  level_counts = [5, 5, 4, 4, 3, 3, 2, 2]
  study = Study.new(List.filled_by(8, at => feature("{at}", level_counts[at])))
  design = choices.draw(study, Plan { versions: 300, questions: 12, alternatives: 4, seed: 1 })
  guesses = [Guess { feature: "0", worths: [0.0, 1.0, 2.0, 3.0, 4.0] }]

  var start = Clock.monotonic()
  if largest_error(design, 1_000_000_000, []) > 0.0001 { panic("a billion should be plenty") }
  check_time("the errors", start, 1s)

  start = Clock.monotonic()
  needed = choices.respondents_needed(design, 0.01, guesses)
  check_time("the respondents needed", start, 1s)
  if not largest_error(design, needed, guesses)
      <= 0.01
      < largest_error(design, needed - 1, guesses) {
    panic("{needed} isn't the fewest")
  }

  start = Clock.monotonic()
  sharp = choices.sharpen(design, 1, guesses)
  check_time("sharpening", start, 60s)
  if choices.respondents_needed(sharp, 0.01, guesses) > needed / 2 { panic("it's hardly sharper") }
}
