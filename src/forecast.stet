// Says quickly how replacing or adding questions would change a design's variances. Its numbers are
// rough, so they only steer a search, and are never reported.

import ./comparisons { Pair }
import ./covariance { Information }
import ./design { Version }
import ./guesses { Worths }
import ./precision { Model }
import ./rules { Question }
import ./study { Feature, Setting }

pub type Forecast {
  // By [feature][level], the level's row. Row 0 is all zeros, for the levels that are held fixed.
  slots: List<List<Int>>,
  // The covariance of the worths.
  rows: List<List<F64>>,
  // The two rows of each comparison that's watched.
  watched: List<(Int, Int)>,
  pub readonly variances: List<F64>,
  pub readonly features: ProofOnly<List<Feature>>,
}
  claim every row in @rows { row.size == @rows.size }
  claim study.is_level_table(@slots, @features)
  claim every own in @slots {
    every slot in own { 0 <= slot < @rows.size }
  }
  claim every (first, second) in @watched { 0 <= first < @rows.size and 0 <= second < @rows.size }
  claim @variances.size == @watched.size

// Takes `scale` times the outer product of `direction` from the covariance.
data Step { direction: List<F64>, scale: F64 }

// What replacing some questions would do.
pub type Change { steps: List<Step>, pub readonly variances: List<F64> }

// For one respondent to each version. Each unknown starts with `prior` information, so that there's
// a forecast whatever is confounded. Returns none if some unknown is still measured too weakly.
pub fn Forecast.new(
  model: Model,
  versions: [Version],
  unknowns: [Setting],
  pairs: [Pair],
  prior: F64,
) -> Forecast? {
  proved require design.are_all_fair(model.study, versions)
  proved require every setting in unknowns { study.is_setting_of(model.study.features, setting) }
  proved require every pair in pairs { comparisons.is_pair_of(model.study.features, pair) }
  claim if result is some(forecast) { forecast.features == model.study.features }

  features = model.study.features
  information = Information.new(features, model.worths, unknowns, versions, versions.size, prior)
  covariance = try information.covariance()

  size = unknowns.size + 1
  var slots = features.map(feature => List.filled(feature.levels.size, 0))
  for at, setting in unknowns { slots[setting.feature][setting.level] = at + 1 }

  var rows = List.filled(size, List.filled(size, 0.0))
  for row, first in unknowns {
    for column, second in unknowns {
      rows[row + 1][column + 1] = covariance.between(first, second).high
    }
  }

  Forecast {
    slots,
    rows,
    watched: pairs.map(pair => slots_of(slots, pair)),
    variances: pairs.map(pair => covariance.error(pair).powi(2)),
    features: proof_only(features),
  }
}

// Returns none if rounding has left no sense in the result.
pub fn Forecast.replacing(self, worths: Worths, removed: [Question], added: [Question]) -> Change? {
  proved require study.is_level_table(worths, @features)
  proved require rules.are_well_formed(@features, removed)
    and rules.are_well_formed(@features, added)
  claim if result is some(change) { @can_apply(change) }

  // The new questions come first, since the others may not measure everything by themselves.
  var steps = List<Step>()
  for question in added {
    if not @push_steps(edit steps, worths, question, 1.0) { return none }
  }

  for question in removed {
    if not @push_steps(edit steps, worths, question, -1.0) { return none }
  }

  var variances = copy @variances
  for step in steps {
    for at, (first, second) in @watched {
      gap = step.direction[first] - step.direction[second]
      variances[at] -= step.scale * gap * gap
    }
  }

  if variances.all(variance => variance > 0.0) { Change { steps, variances } } else { none }
}

pub fn Forecast.apply(edit self, change: Change) {
  proved require @can_apply(change)

  @take_steps(change.steps)
  @variances = change.variances
}

// The forecast for these pairs, once these questions are asked too. Returns none if rounding has
// left no sense in it.
pub fn Forecast.extended(self, worths: Worths, questions: [Question], pairs: [Pair]) -> Forecast? {
  proved require study.is_level_table(worths, @features)
    and rules.are_well_formed(@features, questions)
  proved require every pair in pairs { comparisons.is_pair_of(@features, pair) }
  claim if result is some(longer) { longer.features == @features }

  var longer = copy self
  for question in questions {
    var steps = List<Step>()
    if not longer.push_steps(edit steps, worths, question, 1.0) { return none }
    longer.take_steps(steps)
  }

  rows = longer.rows
  watched = pairs.map(pair => slots_of(longer.slots, pair))
  variances = watched.map(((first, second)) => {
    rows[first][first] + rows[second][second] - 2.0 * rows[first][second]
  })

  Forecast { ..longer, watched, variances }
}

fn Forecast.take_steps(edit self, steps: [Step]) {
  proved require every step in steps { step.direction.size == @rows.size }

  for step in steps {
    for at, edit row in @rows {
      add_scaled(edit row, step.direction, -step.scale * step.direction[at])
    }
  }
}

// A question's information is a sum with a term for each alternative after the first: the outer
// product of its difference from the mean of those before it. The Sherman-Morrison formula turns
// each term into a step. `sign` is 1 to add the question, and -1 to remove it.
fn Forecast.push_steps(
  self,
  edit steps: List<Step>,
  worths: Worths,
  question: Question,
  sign: F64,
) -> Bool {
  proved require study.is_level_table(worths, @features) and rules.are_complete(@features, question)
  proved require every step in steps { step.direction.size == @rows.size }
  claim every step in steps { step.direction.size == @rows.size }

  chances = guesses.relative_chances(worths, question)
  total = chances.sum()
  var mean = List.filled(@rows.size, 0.0), earlier = 0.0
  for at, alternative in question {
    var difference = mean.map(share => -share)
    for feature, level in alternative { difference[@slots[feature][level]] += 1.0 }

    share = chances[at] / (earlier + chances[at])
    weight = sign * share * earlier / total
    add_scaled(edit mean, difference, share)
    earlier += chances[at]
    if at == 0 { continue }

    direction = @times(steps, difference)
    pivot = 1.0 + weight * dot(difference, direction)
    if not pivot > 0.0 { return false }
    steps.push(Step { direction, scale: weight / pivot })
  }

  true
}

// Multiplies a vector by the covariance, as it would be after these steps.
fn Forecast.times(self, steps: [Step], vector: [F64]) -> List<F64> {
  proved require vector.size == @rows.size
  proved require every step in steps { step.direction.size == @rows.size }
  claim result.size == @rows.size

  var product = List.filled(vector.size, 0.0)
  for at, amount in vector {
    if amount != 0.0 { add_scaled(edit product, @rows[at], amount) }
  }

  for step in steps {
    add_scaled(edit product, step.direction, -step.scale * dot(step.direction, vector))
  }

  product
}

fn slots_of(slots: [List<Int>], pair: Pair) -> (Int, Int) {
  proved require pair.feature < slots.size and pair.earlier < pair.later < slots[pair.feature].size

  (slots[pair.feature][pair.earlier], slots[pair.feature][pair.later])
}

fn add_scaled(edit sums: [F64], amounts: [F64], scale: F64) {
  proved require sums.size == amounts.size

  for at, edit sum in sums { sum += scale * amounts[at] }
}

fn dot(first: [F64], second: [F64]) -> F64 {
  proved require first.size == second.size

  var sum = 0.0
  for at, amount in first { sum += amount * second[at] }
  sum
}

pub spec fn Forecast.can_apply(self, change: Change) -> Bool {
  change.variances.size == @watched.size
    and every step in change.steps { step.direction.size == @rows.size }
}
