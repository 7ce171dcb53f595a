// The designs that the tests of errors, respondents and sharpening share.

import random { Rng }
import ./design { Design, Version }
import ./drawing { Plan }
import ./guesses { Guess }
import ./sampling
import ./samples { tiny_inputs }
import ./study { Feature, Study }

pub fn guess(feature: Str, worths: [F64]) -> Guess { Guess { feature, worths } }

// The brands are named A, B, C and so on.
pub fn brands(count: Int, versions: [Version], forbidden: [List<(Text, Text)>] = []) -> Design {
  levels = List.filled_by(count, at => "{Char(u8(Int('A') + at))}")
  Design.review(Study.new([Feature { name: "brand", levels }], forbidden), versions)
}

pub fn brand_and_color(version: Version) -> Design {
  study = Study.new([
    Feature { name: "brand", levels: ["A", "B"] },
    Feature { name: "color", levels: ["red", "blue"] },
  ])

  Design.review(study, [version])
}

pub fn price_and_brand() -> Design {
  study = Study.new([
    Feature { name: "price", levels: ["$10", "$20"], order: :best_first },
    Feature { name: "brand", levels: ["A", "B"] },
  ])

  Design.review(study, [[[[0, 0], [1, 1]], [[0, 1], [1, 0]]]])
}

pub fn apartments() -> Design {
  study = Study.new(
    [
      Feature { name: "rent", levels: ["$900", "$1,200", "$1,500"], order: :best_first },
      Feature { name: "size", levels: ["studio", "1 bedroom", "2 bedrooms"], order: :worst_first },
      Feature { name: "area", levels: ["harbor", "hill", "center"] },
    ],
    [[("rent", "$900"), ("size", "2 bedrooms")]],
  )

  drawing.draw(study, Plan { versions: 4, questions: 8, alternatives: 3, seed: 1 })
}

pub fn plans() -> Design {
  study = Study.new(
    [
      Feature { name: "tier", levels: ["premium", "basic"] },
      Feature { name: "price", levels: ["$10", "$20", "$30"], order: :best_first },
      Feature { name: "storage", levels: ["small", "medium", "large"], order: :worst_first },
      Feature { name: "billing", levels: ["monthly", "yearly"] },
    ],
    [[("tier", "premium"), ("price", "$10")], [("tier", "basic"), ("price", "$30")]],
  )

  drawing.draw(study, Plan { versions: 10, questions: 12, alternatives: 2, seed: 1 })
}

// A small design that nothing has improved. It often has confounds, repeats and dull questions, its
// versions and questions differ in size, and a version may be empty.
pub fn ragged(edit rng: Rng) -> Design {
  loop {
    (features, forbidden) = tiny_inputs(edit rng)
    study = Study.new(features, forbidden)
    if sampling.random_question(study, 2, edit rng) is none { continue }

    versions = List.filled_by(rng.between(1, 3), _ => {
      sizes = List.filled_by(rng.between(0, 4), _ => rng.between(2, 4))
      sizes.filter_map(size => sampling.random_question(study, size, edit rng))
    })

    return Design.review(study, versions)
  }
}
