// The studies, designs and forecasts that several modules' tests share.

import random { Rng }
import ./coverage
import ./design { Design, Version }
import ./drawing { Plan }
import ./forecast { Forecast }
import ./guesses { Guess }
import ./precision { Model }
import ./rules { Question }
import ./sampling
import ./samples { tiny_inputs, unordered }
import ./study { Feature, Study }

pub fn guess(feature: Str, worths: [F64]) -> Guess { Guess { feature, worths } }

// The brands are named A, B, C and so on.
pub fn brands(count: Int, versions: [Version], forbidden: [List<(Text, Text)>] = []) -> Design {
  levels = List.filled_by(count, at => "{Char(u8(Int('A') + at))}")
  Design.review(Study.new([Feature { name: "brand", levels }], forbidden), versions)
}

// Questions that compare two of those brands.
pub const ab: Question = [[0], [1]]
pub const ac: Question = [[0], [2]]
pub const bc: Question = [[1], [2]]

pub fn brand_and_color(version: Version) -> Design {
  study = Study.new([
    Feature { name: "brand", levels: ["A", "B"] },
    Feature { name: "color", levels: ["red", "blue"] },
  ])

  Design.review(study, [version])
}

pub fn price_and_brand() -> Design {
  study = Study.new([
    Feature { name: "price", levels: ["$10", "$20"], order: :best_first },
    Feature { name: "brand", levels: ["A", "B"] },
  ])

  Design.review(study, [[[[0, 0], [1, 1]], [[0, 1], [1, 0]]]])
}

// The study in README.md's example, and its plan.
pub fn apartments() -> Study {
  Study.new(
    [
      Feature { name: "rent", levels: ["$900", "$1,200", "$1,500"], order: :best_first },
      Feature { name: "size", levels: ["studio", "1 bedroom", "2 bedrooms"], order: :worst_first },
      Feature { name: "area", levels: ["harbor", "hill", "center"] },
    ],
    [[("rent", "$900"), ("size", "2 bedrooms")]],
  )
}

pub const apartment_plan = Plan { versions: 4, questions: 8, alternatives: 3, seed: 1 }

// Guesses at the ends of their range, and questions about the three features that they name. The
// even ones only tell the features' worths against each other. If the rest has to come from the
// lopsided one, whose answer is all but certain, the errors are too extreme. The milder one will
// do.
pub fn extreme_guesses() -> List<Guess> { ["a", "b", "c"].map(name => guess(name, [-10.0, 10.0])) }

pub const even: Version = [[[1, 0, 0], [0, 1, 0]], [[1, 0, 0], [0, 0, 1]]]
pub const milder: Question = [[0, 0, 0], [1, 0, 0]]
const lopsided: Question = [[0, 0, 0], [1, 1, 1]]

// Its first version is too extreme to judge by itself.
pub fn lopsided_design(later: [Version]) -> Design {
  Design.review(unordered([2, 2, 2]), [even + [lopsided]] + later)
}

// Ten versions of twelve questions, two lines to each. A digit is a level. They're well balanced,
// but they only just tell the tiers from the prices.
const plan_questions: List<Text> = [
  "0200-1021 1120-0201 1001-0220 0110-1001 0121-1010 1020-0111",
  "0221-1100 1111-0200 0211-1020 0210-1101 1011-0100 0221-1010",
  "0210-1021 1110-0221 0101-1010 0221-1000 0220-1101 1120-0211",
  "1021-0100 0200-1111 1000-0111 1011-0120 0201-1120 0210-1001",
  "0210-1001 1020-0211 1001-0120 1011-0100 1020-0111 1111-0200",
  "0221-1010 0201-1120 0221-1110 1021-0200 1000-0121 1101-0210",
  "1100-0211 1020-0101 1011-0120 0110-1021 0210-1001 0201-1120",
  "1111-0200 0121-1010 0111-1000 1021-0200 1101-0220 0221-1010",
  "0211-1120 0201-1120 0210-1021 0100-1021 1111-0220 1000-0221",
  "0111-1000 1011-0100 0121-1010 1101-0210 0201-1010 1001-0220",
  "0110-1001 0120-1001 0211-1100 0221-1100 0101-1010 1020-0111",
  "0200-1021 0210-1121 1020-0201 1011-0200 0220-1111 0221-1010",
  "0200-1111 1010-0101 0221-1110 0211-1020 1120-0211 0220-1101",
  "1021-0100 1000-0211 0120-1001 1010-0121 0110-1001 0200-1021",
  "0101-1020 0211-1120 0120-1001 1101-0210 0210-1021 0100-1011",
  "1121-0200 0221-1010 1110-0201 0221-1000 1000-0111 1111-0220",
  "0220-1011 1121-0200 0221-1100 1001-0220 1121-0210 1000-0111",
  "0110-1021 0211-1000 0201-1110 0201-1010 0101-1020 1011-0120",
  "1001-0210 0201-1120 1111-0220 1020-0211 0111-1000 0210-1101",
  "0201-1010 1100-0221 0100-1021 1010-0121 1011-0120 0200-1021",
]

pub fn plans() -> Design {
  study = Study.new(
    [
      Feature { name: "tier", levels: ["premium", "basic"] },
      Feature { name: "price", levels: ["$10", "$20", "$30"], order: :best_first },
      Feature { name: "storage", levels: ["small", "medium", "large"], order: :worst_first },
      Feature { name: "billing", levels: ["monthly", "yearly"] },
    ],
    [[("tier", "premium"), ("price", "$10")], [("tier", "basic"), ("price", "$30")]],
  )

  questions = plan_questions.join(" ").words().map(question => {
    question.split('-').map(digits => digits.bytes.map(digit => Int(digit) - Int('0')))
  })

  Design.review(study, List.filled_by(10, at => copy questions[12 * at..12 * at + 12]))
}

// A small design that nothing has improved. It often has confounds, repeats and dull questions, its
// versions and questions differ in size, and a version may be empty.
pub fn ragged(edit rng: Rng) -> Design {
  loop {
    (features, forbidden) = tiny_inputs(edit rng)
    study = Study.new(features, forbidden)
    if sampling.random_question(study, 2, edit rng) is none { continue }

    versions = List.filled_by(rng.between(1, 3), _ => {
      sizes = List.filled_by(rng.between(0, 4), _ => rng.between(2, 4))
      sizes.filter_map(size => sampling.random_question(study, size, edit rng))
    })

    return Design.review(study, versions)
  }
}

// A fresh forecast for one version, in which every level is unknown and every comparison is
// watched.
pub fn forecast_of(model: Model, version: Version, prior: F64 = 0.001) -> Forecast {
  levels = model.study.features.map(feature => List.filled_by(feature.levels.size, level => level))
  Forecast.new(model, [version], coverage.all_but_baselines(levels), model.pairs, prior)
    else panic("it has an inverse")
}
