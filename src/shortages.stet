// Spots the studies that are plainly short of alternatives. A search can take too long to show it.

part proofs/shortages

import ./rules { Alternative, Question }
import ./study { Feature, Study }

// Whether each level of some feature is forbidden by itself.
pub fn has_no_level_left(study: Study) -> Bool {
  claim result == rules.has_forbidden_feature(study)
  claim if result { not rules.has_allowed_alternative(study) }

  prove every alternative: Alternative {
    if rules.may_be_shown(study, alternative) {
      every at, level in alternative { not rules.forbids_level(study, at, level) }
    }
  }

  any at, feature in study.features {
    every level in 0..feature.levels.size { is_forbidden_alone(study, at, level) }
  }
}

// A combination may name the same level more than once.
pub fn is_forbidden_alone(study: Study, feature: Int, level: Int) -> Bool {
  claim result == rules.forbids_level(study, feature, level)

  study.forbidden.any(combination => {
    combination.all(setting => setting.feature == feature and setting.level == level)
  })
}

// Whether a question of this size needs more alternatives than exist, even counting forbidden ones.
pub fn has_too_few_alternatives(study: Study, size: Int) -> Bool {
  claim result == (size > rules.alternative_count(study.features))
  claim if result { not rules.has_fair_question(study, size) }

  proof fair_questions_fit(study, size)
  var count = 1
  for at, feature in study.features {
    invariant count == rules.alternative_count(study.features[..at])

    // A count that's too large for an Int is more than any size.
    proof count_only_grows(study.features, at + 1)
    count = count.checked_mul(feature.levels.size) else return false
  }

  size > count
}
