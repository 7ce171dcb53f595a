// Checks a researcher's guesses at what levels are worth, and says how people would then choose.

import ./rules { Alternative }
import ./study { Feature }

// A number from -10 to 10 for each of a feature's levels, in the order that they're listed.
pub data Guess { feature: Text, worths: List<F64> }

pub type GuessFault =
  | unknown_feature
  | repeated_feature
  | wrong_count(levels: Int)
  | out_of_range
  | against_order

// The first guess that's refused, by the name that it gave.
pub data BadGuess { feature: Text, fault: GuessFault }

BadGuess is Shown {
  fn text(self) -> Text {
    match @fault {
      :unknown_feature => "a guess names '{@feature}', which is no feature"
      :repeated_feature => "two guesses name '{@feature}'"
      :wrong_count(levels) => "'{@feature}' needs one guess for each level, and has {levels} levels"
      :out_of_range => "the guesses for '{@feature}' have to be from -10 to 10"
      :against_order => "the guesses for '{@feature}' go against its order"
    }
  }
}

// Indexed by [feature][level].
pub type Worths = List<List<F64>>

pub fn worths_of(features: [Feature], guesses: [Guess]) -> Worths fails BadGuess {
  proved require study.are_valid_features(features)
  claim succeeds == are_valid_guesses(features, guesses)
  claim if succeeds { study.is_level_table(result, features) }

  // Each feature gets the guess that names it, and is worth 0 if none does.
  claim if succeeds {
    every at, feature in features {
      every guess in guesses {
        guess.feature != feature.name or identical(result[at], guess.worths)
      }
    }
  }

  claim if succeeds {
    every at, feature in features {
      guesses.any(guess => guess.feature == feature.name) or result[at].all(worth => worth == 0.0)
    }
  }

  for at, guess in guesses {
    if find_fault(features, guesses[..at], guess) is some(fault) {
      fail BadGuess { feature: guess.feature, fault }
    }
  }

  features.map(feature => {
    guess = guesses.first_where(each => each.feature == feature.name)
      else return List.filled(feature.levels.size, 0.0)
    guess.worths
  })
}

fn find_fault(features: [Feature], earlier: [Guess], guess: Guess) -> GuessFault? {
  feature = features.first_where(each => each.name == guess.feature) else return :unknown_feature
  if earlier.any(other => other.feature == guess.feature) { return :repeated_feature }

  worths = guess.worths
  if worths.size != feature.levels.size { return :wrong_count(feature.levels.size) }
  if not worths.all(worth => -10.0 <= worth <= 10.0) { return :out_of_range }
  for at in 1..worths.size {
    is_against_order = match feature.order {
      :unordered => false
      :best_first => worths[at] > worths[at - 1]
      :worst_first => worths[at] < worths[at - 1]
    }

    if is_against_order { return :against_order }
  }

  none
}

// Each alternative's chance of being picked, as a share of the likeliest one's. So nothing
// overflows, however many features there are.
pub fn relative_chances(worths: Worths, question: [Alternative]) -> List<F64> {
  proved require every alternative in question {
    alternative.size == worths.size
      and every feature, level in alternative { 0 <= level < worths[feature].size }
  }

  claim result.size == question.size

  var totals = List.filled(question.size, 0.0), highest = -F64.infinity()
  for at, alternative in question {
    for feature, level in alternative { totals[at] += worths[feature][level] }
    highest = max(highest, totals[at])
  }

  for edit total in totals { total = (total - highest).exp() }
  totals
}

// For claims.

pub spec fn are_valid_guesses(features: [Feature], guesses: [Guess]) -> Bool {
  guesses.all_distinct(guess => guess.feature) and every guess in guesses {
    any feature in features {
      feature.name == guess.feature and suits(guess.worths, feature)
    }
  }
}

spec fn suits(worths: [F64], feature: Feature) -> Bool {
  worths.size == feature.levels.size
    and (every worth in worths { -10.0 <= worth <= 10.0 })
    and every at in 1..worths.size {
      (feature.order != :best_first or worths[at - 1] >= worths[at])
        and (feature.order != :worst_first or worths[at - 1] <= worths[at])
    }
}
