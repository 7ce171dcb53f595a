// Draws long designs in which the best balance would all but confound two features.

import choices { Feature, Plan, Study }
import ./support { check_needs }

fn main() {
  study = Study.new(
    [
      Feature { name: "rent", levels: ["$900", "$1,200", "$1,500"], order: :best_first },
      Feature { name: "size", levels: ["studio", "1 bedroom", "2 bedrooms"], order: :worst_first },
      Feature { name: "area", levels: ["harbor", "hill", "center"] },
      Feature { name: "balcony", levels: ["no", "yes"], order: :worst_first },
    ],
    [[("size", "studio"), ("balcony", "yes")], [("size", "1 bedroom"), ("balcony", "yes")]],
  )

  plan = Plan { versions: 100, questions: 12, alternatives: 3, seed: 1 }
  check_needs(choices.draw(study, Plan { ..plan, effort: 0 }), 125, 125)
  for seed in 1..=5 {
    check_needs(choices.draw(study, Plan { ..plan, seed }), 1, 150)
  }

  long = choices.draw(study, plan)
  two_bedrooms = long.pair_counts[1][3][2]
  if two_bedrooms != [405, 1343] { panic("without a balcony and with one: {two_bedrooms}") }
  check_needs(long, 138, 138)
  check_needs(choices.sharpen(long, 1), 76, 76)

  short = choices.draw(study, Plan { ..plan, versions: 4 })
  if short.versions != long.versions[..4] { panic("the first four differ") }
  check_needs(short, 1, 200)
  check_needs(choices.draw(study, Plan { ..plan, versions: 4, effort: 0 }), 150, 150)

  check_needs(choices.draw(study, Plan { ..plan, alternatives: 2 }), 1, 200)
  check_needs(choices.draw(study, Plan { ..plan, alternatives: 2, effort: 0 }), 166, 166)
}
