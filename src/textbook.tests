// Works out standard errors by the textbook's formula, in big integers with 768 binary places. It
// shares no code with the package.
//
// Every level is estimated, and each starts with a speck of information so that the matrix has an
// inverse. A comparison that the answers can't measure is then left with an enormous variance.

import big { Integer }
import random { Rng }
import ./design { Design }
import ./guesses { Guess }
import ./ranks { settings_of }
import ./rules { Question }
import ./study { Feature, Setting, Study }

const places = 768

fn fixed(x: F64) -> Integer {
  (fraction, exponent) = x.frexp()
  digits = Integer.from_float(fraction.ldexp(53)) else panic("it's finite")
  digits.shl(places + exponent - 53)
}

fn times(a: Integer, b: Integer) -> Integer { a.mul(b).shr(places) }

fn over(a: Integer, b: Integer) -> Integer {
  (a.shl(places).div_rem_floor(b) else panic("it isn't 0")).quotient
}

fn total(numbers: [Integer]) -> Integer {
  var sum = fixed(0.0)
  for number in numbers { sum = sum.add(number) }
  sum
}

fn chances_in(study: Study, guesses: [Guess], question: Question) -> List<Integer> {
  weights = question.map(alternative => {
    var worth = 0.0
    for at, feature in study.features {
      if guesses.first_where(guess => guess.feature == feature.name) is some(guess) {
        worth += guess.worths[alternative[at]]
      }
    }

    fixed(worth.exp())
  })

  weights.map(weight => over(weight, total(weights)))
}

// For each answer, this adds the covariance of the picked alternative's levels.
fn information_of(design: Design, respondents: Int, guesses: [Guess]) -> List<List<Integer>> {
  levels = settings_of(design.study.features)
  var matrix = levels.map(row => levels.map(column => fixed(F64(Int(row == column)).ldexp(-300))))
  for respondent in 0..respondents {
    for question in design.versions[respondent % design.versions.size] {
      chances = chances_in(design.study, guesses, question)
      singles = levels.map(level => chance_of_both(question, chances, level, level))
      for i, row in levels {
        for j, column in levels {
          both = chance_of_both(question, chances, row, column)
          matrix[i][j] = matrix[i][j].add(both).sub(times(singles[i], singles[j]))
        }
      }
    }
  }

  matrix
}

fn chance_of_both(question: Question, chances: [Integer], a: Setting, b: Setting) -> Integer {
  var sum = fixed(0.0)
  for at, levels in question {
    if levels[a.feature] == a.level and levels[b.feature] == b.level { sum = sum.add(chances[at]) }
  }

  sum
}

// Each comparison's error, or none if it's unmeasurable. They're listed by feature, then earlier
// level, then later level.
pub fn errors_of(design: Design, respondents: Int, guesses: [Guess]) -> List<F64?> {
  levels = settings_of(design.study.features)
  allowed = levels.filter(level => not design.study.forbidden.has([level]))
  var contrasts = List<List<Integer>>()
  for at, earlier in allowed {
    for later in allowed[at + 1..].filter(level => level.feature == earlier.feature) {
      contrasts.push(levels.map(level => fixed(F64(Int(level == later) - Int(level == earlier)))))
    }
  }

  // Eliminating the levels one by one adds up each contrast's variance.
  var rows = information_of(design, respondents, guesses)
  var variances = contrasts.map(_ => fixed(0.0))
  for step in 0..rows.size {
    pivot = rows[step]
    for at, edit contrast in contrasts {
      variances[at] = variances[at].add(over(times(contrast[step], contrast[step]), pivot[step]))
      eliminate(edit contrast, pivot, step)
    }

    for edit row in rows[step + 1..] { eliminate(edit row, pivot, step) }
  }

  variances.map(variance => {
    value = variance.divide_to_float(fixed(1.0)) else panic("it fits")
    if value < (1.0).ldexp(270) { value.sqrt() } else { none }
  })
}

fn eliminate(edit row: List<Integer>, pivot: [Integer], step: Int) {
  if row[step].is_zero() { return }
  factor = over(row[step], pivot[step])
  for at in step..row.size { row[at] = row[at].sub(times(factor, pivot[at])) }
}

// Guesses for most of the features, which are often as far as `reach` from 0.
pub fn random_guesses(features: [Feature], reach: F64, edit rng: Rng) -> List<Guess> {
  rng.sample(features, features.size - rng.below(2)).map(feature => {
    var worths = feature.levels.map(_ => (rng.float() * 4.0 - 2.0).clamp(-1.0, 1.0) * reach)
    if feature.order != :unordered { worths.sort() }
    if feature.order == :best_first { worths.reverse() }
    Guess { feature: feature.name, worths }
  })
}
