// How uncertain the worths would be, if they were all estimated together from some answers. That's
// the inverse of the multinomial logit model's information matrix.

import ./comparisons { Pair }
import ./design { Version }
import ./guesses { Worths }
import ./matrix { Matrix }
import ./rules { Question }
import ./study { Feature, Setting }
import ./wide { Wide }

// The most that a worth's variance, multiplied by the number of answers, may be. Rounding grows
// with that product, and at this size it may take 20 or so of a Wide's 32 digits.
const max_variance_per_answer = 1e20

// By [feature][level], the level's row in the matrix. A level whose worth is held fixed has none.
type Slots = List<List<Int?>>

// The information matrix of some answers.
pub type Information {
  slots: Slots,
  matrix: Matrix,
  answers: F64,
  pub readonly features: ProofOnly<List<Feature>>,
}
  claim are_slots(@slots, @features, @matrix.size)

pub type Covariance {
  slots: Slots,
  matrix: Matrix,
  pub readonly features: ProofOnly<List<Feature>>,
}
  claim are_slots(@slots, @features, @matrix.size)

// The respondents are dealt the versions in turn. Each unknown starts with `prior` information.
pub fn Information.new(
  features: [Feature],
  worths: Worths,
  unknowns: [Setting],
  versions: [Version],
  respondents: Int,
  prior: F64 = 0.0,
) -> Information {
  proved require study.is_level_table(worths, features) and respondents >= 0
  proved require every setting in unknowns { study.is_setting_of(features, setting) }
  proved require every version in versions { rules.are_well_formed(features, version) }
  claim result.features == features

  spec is_once_each = respondents == versions.size and identical(prior, 0.0)
  claim if is_once_each {
    identical(some(result), once_each(features, worths, unknowns, versions))
  }

  var information = unanswered(features, unknowns, prior)
  for at, version in versions {
    invariant if is_once_each {
      identical(some(information), once_each(features, worths, unknowns, versions[..at]))
    }

    share = F64(respondents / versions.size) + F64(Int(at < respondents % versions.size))
    information = information.with_answers(features, worths, version, share)
  }

  information
}

// What's known once this many more respondents have answered a version.
pub fn Information.with_answers(
  take self,
  features: [Feature],
  worths: Worths,
  version: Version,
  respondents: F64,
) -> Information {
  proved require features == @features and study.is_level_table(worths, features)
  proved require rules.are_well_formed(features, version)
  claim result.features == features

  @answers += respondents * F64(version.size)
  for question in version {
    add_question(edit @matrix, features, @slots, worths, question, respondents)
  }

  self
}

// Returns none if some unknown is measured too weakly for the result to be trusted.
pub fn Information.covariance(take self) -> Covariance? {
  claim if result is some(covariance) { covariance.features == old @features }

  matrix = try (take @matrix).inverse()
  for at in 0..matrix.size {
    if not matrix.at(at, at).high * @answers <= max_variance_per_answer { return none }
  }

  Covariance { slots: @slots, matrix, features: @features }
}

// The covariance of two levels' worths.
pub fn Covariance.between(self, first: Setting, second: Setting) -> Wide {
  proved require study.is_setting_of(@features, first) and study.is_setting_of(@features, second)

  row = @slots[first.feature][first.level] else return Wide(0.0)
  column = @slots[second.feature][second.level] else return Wide(0.0)
  @matrix.at(row, column)
}

// The standard error of the difference between two levels' worths.
pub fn Covariance.error(self, pair: Pair) -> F64 {
  proved require comparisons.is_pair_of(@features, pair)

  earlier = Setting { feature: pair.feature, level: pair.earlier }
  later = Setting { feature: pair.feature, level: pair.later }
  own = @between(earlier, earlier).plus(@between(later, later))
  own.minus(@between(earlier, later)).minus(@between(later, earlier)).root()
}

fn unanswered(features: [Feature], unknowns: [Setting], prior: F64) -> Information {
  proved require every setting in unknowns { study.is_setting_of(features, setting) }
  claim result.features == features

  Information {
    slots: slots_of(features, unknowns),
    matrix: Matrix.diagonal(unknowns.size, prior),
    answers: 0.0,
    features: proof_only(features),
  }
}

fn slots_of(features: [Feature], unknowns: [Setting]) -> Slots {
  proved require every setting in unknowns { study.is_setting_of(features, setting) }
  claim are_slots(result, features, unknowns.size)

  var slots = features.map(feature => List<Int?>.filled(feature.levels.size, none))
  for at, setting in unknowns { slots[setting.feature][setting.level] = at }

  slots
}

// Each two alternatives add the outer product of their difference, weighted by both their chances.
// That equals the usual formula, but doesn't subtract nearly equal numbers when a chance is near 1.
fn add_question(
  edit information: Matrix,
  features: [Feature],
  slots: Slots,
  worths: Worths,
  question: Question,
  respondents: F64,
) {
  proved require are_slots(slots, features, information.size)
    and study.is_level_table(worths, features)
  proved require rules.are_complete(features, question)
  claim information.size == old information.size

  chances = guesses.relative_chances(worths, question)
  var total = Wide(0.0)
  for chance in chances { total = total.plus(Wide(chance)) }

  scale = Wide(respondents).over(total.times(total))
  for later in 1..question.size {
    for earlier in 0..later {
      weight = scale.times(Wide(chances[earlier])).times(Wide(chances[later]))
      terms = difference(features, slots, question[earlier], question[later])
      for (row, row_sign) in terms {
        for (column, column_sign) in terms {
          information.add(
            row,
            column,
            if row_sign == column_sign { weight } else { weight.negated() },
          )
        }
      }
    }
  }
}

// The slots of the levels that only the first alternative has, with 1, and only the second,
// with -1.
fn difference(features: [Feature], slots: Slots, first: [Int], second: [Int]) -> List<(Int, Int)> {
  proved require study.is_level_table(slots, features)
  proved require rules.is_complete(features, first) and rules.is_complete(features, second)
  claim every (slot, _) in result {
    any own in slots { own.has(slot) }
  }

  var terms = List<(Int, Int)>()
  for feature, own in slots {
    if first[feature] == second[feature] { continue }
    if own[first[feature]] is some(slot) { terms.push((slot, 1)) }
    if own[second[feature]] is some(slot) { terms.push((slot, -1)) }
  }

  terms
}

spec fn are_slots(slots: Slots, features: [Feature], size: Int) -> Bool {
  study.is_level_table(slots, features) and every own in slots {
    every slot in own {
      if slot is some(row) { 0 <= row < size }
    }
  }
}

// The information with one respondent for each version, built up a version at a time. It's optional
// only because a proof can't assume that the calls below return.
pub spec fn once_each(
  features: [Feature],
  worths: Worths,
  unknowns: [Setting],
  versions: [Version],
) -> Information? {
  require features.size <= Size.max_items() and unknowns.size <= Size.max_items()
  require study.is_level_table(worths, features)
  require every setting in unknowns { study.is_setting_of(features, setting) }
  require every version in versions { rules.are_well_formed(features, version) }

  last = versions.last() else return unanswered(features, unknowns, 0.0)
  earlier = try once_each(features, worths, unknowns, versions[..versions.size - 1])
  if earlier.features != features { return none }
  earlier.with_answers(features, worths, last, 1.0)
}
