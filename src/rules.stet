// Decides whether a question is fit to be asked.

import ./study { Feature, Setting, Study }

// For each of the study's features in turn, the position of a level.
pub type Alternative = List<Int>
pub type Question = List<Alternative>

// Why a question can't be asked. Its numbers are positions, which start at 0.
pub type Fault =
  | too_few_alternatives
  | wrong_levels(alternative: Int)
  | forbidden(alternative: Int)
  | repeated(first: Int, second: Int)
  | outclassed(better: Int, worse: Int)
  | plainly_best(alternative: Int)

Fault is Shown {
  fn text(self) -> Text {
    match self {
      :too_few_alternatives => "there are fewer than two alternatives"
      :wrong_levels(at) => "alternative {at} doesn't have one level of each feature"
      :forbidden(at) => "alternative {at} has a forbidden combination"
      :repeated(first, second) => "alternatives {first} and {second} are the same"
      :outclassed(better, worse) =>
        "alternative {better} is at least as good as alternative {worse} on every feature"
      :plainly_best(at) => "alternative {at} is at least as good as all the others on every feature"
    }
  }
}

// Returns a reason not to ask this question, if there is one.
pub fn find_fault(study: Study, question: [Alternative]) -> Fault? {
  claim (result is none) == is_fair(study, question)

  if question.size < 2 { return :too_few_alternatives }
  for at, alternative in question {
    if not has_levels(study.features, alternative) { return :wrong_levels(at) }
    if is_forbidden(study, alternative) { return :forbidden(at) }
  }

  if find_clash(study.features, question) is some(fault) { return fault }
  if find_plainly_best(study.features, question) is some(at) { return :plainly_best(at) }
  none
}

fn has_levels(features: [Feature], alternative: [Int]) -> Bool {
  claim result == is_complete(features, alternative)

  alternative.size == features.size
    and every at, level in alternative { 0 <= level < features[at].levels.size }
}

// The alternative may be unfinished, and then only the levels that it has so far count.
pub fn is_forbidden(study: Study, alternative: [Int]) -> Bool {
  study.forbidden.any(combination => contains(alternative, combination))
}

pub fn contains(alternative: [Int], combination: [Setting]) -> Bool {
  combination.all(setting => alternative.get(setting.feature) == setting.level)
}

// Whether a fair question could have both of these alternatives.
pub fn can_share(study: Study, first: [Int], second: [Int]) -> Bool {
  proved require first.size == study.features.size and second.size == study.features.size
  claim result == are_compatible(study.features, first, second)

  if not is_fully_ordered(study.features) { return first != second }
  not outclasses(study.features, first, second) and not outclasses(study.features, second, first)
}

// A single level needs no ranking, so its feature counts as ordered whatever it declares.
pub fn is_fully_ordered(features: [Feature]) -> Bool {
  features.all(feature => feature.order != :unordered or feature.levels.size <= 1)
}

fn find_clash(features: [Feature], question: [Alternative]) -> Fault? {
  proved require every alternative in question { alternative.size == features.size }
  claim (result is none) == (has_no_repeat(question) and has_trade_offs(features, question))

  is_ordered = is_fully_ordered(features)
  for i, first in question {
    for j, second in question {
      if i == j { continue }
      if first == second { return :repeated(i, j) }
      if is_ordered and outclasses(features, first, second) { return :outclassed(i, j) }
    }
  }

  none
}

fn find_plainly_best(features: [Feature], question: [Alternative]) -> Int? {
  proved require every alternative in question { alternative.size == features.size }
  claim (result is none) == has_no_plainly_best(features, question)

  question.find_where(best => question.all(other => outclasses(features, best, other)))
}

// Whether `first` is at least as good as `second` on every feature. Where a feature has no order,
// tastes differ, so only the same level is sure to be as good.
pub fn outclasses(features: [Feature], first: [Int], second: [Int]) -> Bool {
  proved require first.size == features.size and second.size == features.size
  claim result == is_as_good(features, first, second)

  for at, feature in features {
    is_worse = match feature.order {
      :unordered => first[at] != second[at]
      :best_first => first[at] > second[at]
      :worst_first => first[at] < second[at]
    }

    if is_worse { return false }
  }

  true
}

// The rules as SPEC.md and NOTES.md word them. They're for claims, and call none of the code above.

pub spec fn is_fair(study: Study, question: [Alternative]) -> Bool {
  question.size >= 2
    and are_complete(study.features, question)
    and (every alternative in question { is_allowed(study, alternative) })
    and has_no_repeat(question)
    and has_trade_offs(study.features, question)
    and has_no_plainly_best(study.features, question)
}

pub spec fn are_fair(study: Study, questions: [Question]) -> Bool {
  every question in questions { is_fair(study, question) }
}

// Whether any question of this size keeps the rules.
pub spec fn has_fair_question(study: Study, size: Int) -> Bool {
  any question: Question { question.size == size and is_fair(study, question) }
}

pub spec fn has_allowed_alternative(study: Study) -> Bool {
  any alternative: Alternative { may_be_shown(study, alternative) }
}

// Whether each level of some feature is forbidden by a combination of just that level.
pub spec fn has_forbidden_feature(study: Study) -> Bool {
  any at, feature in study.features {
    every level in 0..feature.levels.size { forbids_level(study, at, level) }
  }
}

pub spec fn forbids_level(study: Study, feature: Int, level: Int) -> Bool {
  any combination in study.forbidden {
    every setting in combination { setting.feature == feature and setting.level == level }
  }
}

// What the features' numbers of levels multiply to.
pub spec fn alternative_count(features: [Feature]) -> Int {
  claim result >= 0

  last = features.last() else return 1
  alternative_count(features[..features.size - 1]) * last.levels.size
}

// Whether the alternative may be shown at all.
pub spec fn may_be_shown(study: Study, alternative: [Int]) -> Bool {
  is_complete(study.features, alternative) and is_allowed(study, alternative)
}

// What the rules ask of each two alternatives in a question.
pub spec fn are_compatible(features: [Feature], first: [Int], second: [Int]) -> Bool {
  first != second
    and (has_matter_of_taste(features)
      or not (is_as_good(features, first, second) or is_as_good(features, second, first)))
}

// Whether these can be counted and compared, even if they aren't fair.
pub spec fn are_well_formed(features: [Feature], questions: [Question]) -> Bool {
  every question in questions { question.size > 0 and are_complete(features, question) }
}

pub spec fn are_complete(features: [Feature], alternatives: [Alternative]) -> Bool {
  every alternative in alternatives { is_complete(features, alternative) }
}

pub spec fn is_complete(features: [Feature], alternative: [Int]) -> Bool {
  alternative.size == features.size
    and every at, feature in features { 0 <= alternative[at] < feature.levels.size }
}

// The alternative differs from each forbidden combination somewhere.
pub spec fn is_allowed(study: Study, alternative: [Int]) -> Bool {
  every combination in study.forbidden {
    any setting in combination { alternative.get(setting.feature) != setting.level }
  }
}

pub spec fn has_no_repeat(question: [Alternative]) -> Bool {
  every i, first in question {
    every j, second in question { i == j or first != second }
  }
}

// Whether some feature has several levels, and no order to rank them by.
pub spec fn has_matter_of_taste(features: [Feature]) -> Bool {
  any feature in features { feature.levels.size > 1 and feature.order == :unordered }
}

// When every feature with several levels has an order, no alternative is at least as good as
// another on every feature.
pub spec fn has_trade_offs(features: [Feature], question: [Alternative]) -> Bool {
  has_matter_of_taste(features) or every i, first in question {
    every j, second in question { i == j or not is_as_good(features, first, second) }
  }
}

pub spec fn has_no_plainly_best(features: [Feature], question: [Alternative]) -> Bool {
  every first in question {
    any second in question { not is_as_good(features, first, second) }
  }
}

pub spec fn is_as_good(features: [Feature], first: [Int], second: [Int]) -> Bool {
  first.size == features.size and second.size == features.size and every at, feature in features {
    first[at] == second[at]
      or (feature.order == :best_first and first[at] < second[at])
      or (feature.order == :worst_first and first[at] > second[at])
  }
}

// A fair question is still fair with its alternatives in another order.
pub proof fn order_keeps_fairness(study: Study, question: [Alternative], reordered: [Alternative]) {
  require is_fair(study, question), reordered.size == question.size, has_no_repeat(reordered)
  require every alternative in reordered { question.has(alternative) }
  claim is_fair(study, reordered)

  pigeonhole(reordered, alternative => alternative, question)
}
