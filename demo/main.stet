// Draws a survey about apartments. It prints the first version, the number of respondents that the
// survey needs, and a report on its levels.

import choices { Design, Feature, Guess, Plan, Study }
import unicode

fn apartments() -> Study {
  Study.new(
    [
      Feature { name: "rent", levels: ["$900", "$1,200", "$1,500"], order: :best_first },
      Feature { name: "commute", levels: ["10 min", "25 min", "45 min"], order: :best_first },
      Feature { name: "size", levels: ["studio", "1 bedroom", "2 bedrooms"], order: :worst_first },
      Feature { name: "balcony", levels: ["no", "yes"], order: :worst_first },
    ],
    forbidden: [[("rent", "$900"), ("size", "2 bedrooms")]],
  )
}

fn print_questions(design: Design, version: Int) {
  for at, question in design.versions[version] {
    var rows: List<List<Text>> = [design.study.features.map(feature => feature.name)]
    for alternative in question { rows.push(design.study.level_names(alternative)) }
    Console.print("{at + 1}. Which would you rent?\n{unicode.format_table(rows, [])}")
  }
}

fn print_report(design: Design) {
  Console.print("Times shown, in all {design.versions.size} versions:")
  for at, feature in design.study.features {
    Console.print("  {feature.name} {feature.levels}: {design.level_counts[at]}")
  }

  Console.print("  each rent with each size: {design.pair_counts[0][2]}")
  if design.confounds.is_empty() { Console.print("Every effect can be told apart.") }
  for confound in design.confounds { Console.print("Warning: {confound}") }
}

fn print_respondents(design: Design) {
  guesses = [
    Guess { feature: "rent", worths: [0.0, -1.0, -2.0] },
    Guess { feature: "size", worths: [0.0, 1.0, 2.0] },
  ]

  before = choices.respondents_needed(design, 0.1, guesses)
  after = choices.respondents_needed(choices.sharpen(design, 1, guesses), 0.1, guesses)
  Console.print("Errors of 0.1 need {before} respondents, or {after} once it's sharpened.")
}

fn main() {
  design = choices.draw(apartments(), Plan { versions: 4, questions: 6, alternatives: 3, seed: 1 })
  print_questions(design, 0)
  print_respondents(design)
  print_report(design)
}
