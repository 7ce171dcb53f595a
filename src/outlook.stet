// Decides whether replacing a question would do good, by forecasts for the whole design and for its
// first versions alone. Like them it's rough, so it only steers a search.

import ./bars { Bar }
import ./comparisons { Pair }
import ./coverage
import ./design { Version }
import ./forecast { Change, Forecast }
import ./guesses { Worths }
import ./precision { Model }
import ./revision { Revision }
import ./rules { Question }
import ./study { Feature, Setting }

// How much the versions so far count against the whole design, for the same gain in information.
// Many designs are about equally sharp, and this picks one that's also sharp for fewer respondents.
const early_weight = 0.1

// Stands for one number of respondents, short of one for each version.
type Stage {
  forecast: Forecast,
  prior: F64,
  // Any variance above this would miss the bar.
  ceiling: F64,
  // How much its score counts.
  weight: F64 = 0.0,
}

// How far the variances are above their ceilings, and then the weighted logarithms of the scores.
// Lower is better, and the first outranks the second.
type Cost = (F64, F64)

pub type Outlook {
  whole: Forecast,
  // The first ends with the version that's being changed, and each next one has a version more.
  stages: List<Stage>,
  unknowns: List<Setting>,
  // The most stages to keep.
  reach: Int,
  focus: Int,
  whole_score: F64,
  cost: Cost,
  pub readonly features: ProofOnly<List<Feature>>,
}
  claim @whole.features == @features
  claim every stage in @stages { stage.forecast.features == @features }
  claim every setting in @unknowns { study.is_setting_of(@features, setting) }

// `levels` has those that each feature may use, and `focus` is for `score_of`. The whole design is
// judged on the `watched` pairs, whose largest error is about `largest`.
pub fn Outlook.new(
  model: Model,
  versions: [Version],
  levels: [List<Int>],
  watched: [Pair],
  largest: F64,
  focus: Int,
) -> Outlook? {
  proved require design.are_all_fair(model.study, versions)
  proved require coverage.are_levels_of(model.study.features, levels)
  proved require every pair in watched { comparisons.is_pair_of(model.study.features, pair) }
  claim if result is some(outlook) { outlook.features == model.study.features }

  unknowns = coverage.all_but_baselines(levels)
  whole = try Forecast.new(model, versions, unknowns, watched, prior_for(largest))
  whole_score = score_of(whole.variances, focus).ln()
  Outlook {
    whole,
    stages: [],
    unknowns,
    reach: reach_of(versions, unknowns.size),
    focus,
    whole_score,
    cost: (0.0, whole_score),
    features: proof_only(model.study.features),
  }
}

// Gets ready for changes to the version at this position. After the first call, the versions have
// to be taken in order. `bars` has the early ones.
pub fn Outlook.turn_to(edit self, at: Size, model: Model, revisions: [Revision], bars: [Bar]) {
  proved require @features == model.study.features and bars.size <= revisions.size
  proved require every revision in revisions { revision.study == model.study }
  proved require every bar in bars { bar.errors.size == model.pairs.size }
  claim @features == model.study.features

  if not @stages.is_empty() { _ = @stages.remove(0) }
  for last in at + @stages.size..bars.size {
    if @stages.size >= @reach { break }
    @stages.push(@next_stage(model, revisions[..last + 1], bars[last]) else break)
  }

  if edit @stages.first() is some(own) {
    own.weight = early_weight * F64(at + 1) / F64(revisions.size)
  }

  var cost: Cost = (0.0, @whole_score)
  for stage in @stages { stage.add_cost(edit cost, stage.forecast.variances, @focus) }
  @cost = cost
}

// Takes the change, and returns true, unless it's forecast to do harm.
pub fn Outlook.try_replacing(
  edit self,
  worths: Worths,
  removed: [Question],
  added: [Question],
) -> Bool {
  proved require study.is_level_table(worths, @features)
  proved require rules.are_well_formed(@features, removed)
    and rules.are_well_formed(@features, added)
  claim @features == old @features

  whole = @whole.replacing(worths, removed, added) else return false
  whole_score = score_of(whole.variances, @focus).ln()

  // The whole design only gives way to get a stage back under its ceiling.
  if not (whole_score <= @whole_score or @cost.0 > 0.0) { return false }

  var changes = List<Change>(), cost: Cost = (0.0, whole_score)
  for at, stage in @stages {
    invariant changes.size == at
      and every each in 0..at { @stages[each].forecast.can_apply(changes[each]) }

    change = stage.forecast.replacing(worths, removed, added) else return false
    stage.add_cost(edit cost, change.variances, @focus)

    // Only the first stage has a weight, so the others could only add to the cost.
    if not cost <= @cost { return false }
    changes.push(change)
  }

  @whole.apply(whole)
  for at, edit stage in @stages { stage.forecast.apply(changes[at]) }
  @whole_score = whole_score
  @cost = cost
  true
}

// The stage for these versions, which are one more than the last stage has.
fn Outlook.next_stage(self, model: Model, revisions: [Revision], bar: Bar) -> Stage? {
  proved require @features == model.study.features and revisions.size > 0
  proved require every revision in revisions { revision.study == model.study }
  proved require bar.errors.size == model.pairs.size
  claim if result is some(stage) { stage.forecast.features == @features }

  watched = bar.pairs(model)
  prior = prior_for(bar.largest)

  // It's much quicker to build on the last stage, so long as its prior is near enough.
  if @stages.last() is some(last) and 0.03 < last.prior / prior < 30.0 {
    questions = revisions[revisions.size - 1].current.questions
    return Stage.new(try last.forecast.extended(model.worths, questions, watched), last.prior, bar)
  }

  versions = revisions.map(revision => revision.version())
  Stage.new(try Forecast.new(model, versions, @unknowns, watched, prior), prior, bar)
}

// The prior makes a forecast a shade low, so a tie with the bar is under the ceiling. However high
// the bar is, the ceiling stays below the variance that the prior leaves a lost comparison with.
fn Stage.new(take forecast: Forecast, prior: F64, bar: Bar) -> Stage {
  Stage { forecast, prior, ceiling: min(bar.largest * bar.largest, 1e-3 / prior) }
}

fn Stage.add_cost(self, edit cost: Cost, variances: [F64], focus: Int) {
  for variance in variances {
    if variance > @ceiling { cost.0 += (variance / @ceiling).ln() }
  }

  if @weight > 0.0 and not variances.is_empty() {
    cost.1 += @weight * score_of(variances, focus).ln()
  }
}

// A change bears on every later number of respondents, but watching them all would be too slow.
// This is enough versions to measure each unknown twice over, and a few more. By then one question
// matters little, and there are enough others to make up for it.
fn reach_of(versions: [Version], unknown_count: Int) -> Int {
  var differences = 0.0
  for version in versions {
    for question in version { differences += F64(question.size - 1) }
  }

  (4.0 + 2.0 * F64(unknown_count) * F64(versions.size) / differences).to_int_clamped()
}

// Every level starts with a trace of information. So a forecast works whatever is confounded, and
// shows a comparison that would go unmeasured as having a huge variance. With any less than this,
// the forecast's rounding would swamp it.
fn prior_for(largest_error: F64) -> F64 {
  (1e-7 / (largest_error * largest_error)).clamp(1e-12, 1e-3)
}

// Stands in for the largest variance, which no one change can lower once several share it. This is
// the variances' p-norm, where p is 2 to the power of `focus`, so a higher focus is closer to it.
fn score_of(variances: [F64], focus: Int) -> F64 {
  var largest = 0.0
  for variance in variances { largest = max(largest, variance) }

  var powers = variances.map(variance => variance / largest)
  for _ in 0..focus {
    for edit power in powers { power *= power }
  }

  var norm = powers.sum()
  for _ in 0..focus { norm = norm.sqrt() }
  largest * norm
}
