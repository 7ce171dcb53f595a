// Lists the comparisons in a study: each two levels of one feature.

import ./rules
import ./shortages
import ./study { Feature, Study }

// Two levels of one feature, in the order that the study lists them.
pub data Comparison { feature: Text, earlier: Text, later: Text }

Comparison is Shown {
  fn text(self) -> Text { "{@feature} '{@earlier}' and '{@later}'" }
}

// A comparison, by its positions in the study.
pub data Pair { feature: Size, earlier: Size, later: Size }

pub Pair is Ordered

// Lists them by feature, then earlier level, then later level.
pub fn pairs_of(study: Study) -> List<Pair> {
  claim every pair: Pair { result.has(pair) == is_comparison(study, pair) }

  var pairs = List<Pair>()
  for feature, each_feature in study.features {
    is_allowed = List.filled_by(each_feature.levels.size, level => {
      not shortages.is_forbidden_alone(study, feature, level)
    })

    for earlier in 0..is_allowed.size {
      for later in earlier + 1..is_allowed.size {
        invariant every pair: Pair {
          pairs.has(pair)
            == (is_comparison(study, pair)
              and (pair.feature, pair.earlier, pair.later) < (feature, earlier, later))
        }

        if is_allowed[earlier] and is_allowed[later] {
          pairs.push(Pair { feature, earlier, later })
        }
      }
    }
  }

  pairs
}

pub fn name_of(features: [Feature], pair: Pair) -> Comparison {
  proved require is_pair_of(features, pair)
  claim result.feature == features[pair.feature].name
  claim result.earlier == features[pair.feature].levels[pair.earlier]
  claim result.later == features[pair.feature].levels[pair.later]

  feature = features[pair.feature]
  Comparison {
    feature: feature.name,
    earlier: feature.levels[pair.earlier],
    later: feature.levels[pair.later],
  }
}

// For claims.

pub spec fn is_pair_of(features: [Feature], pair: Pair) -> Bool {
  pair.feature < features.size and pair.earlier < pair.later < features[pair.feature].levels.size
}

pub spec fn is_comparison(study: Study, pair: Pair) -> Bool {
  is_pair_of(study.features, pair)
    and not rules.forbids_level(study, pair.feature, pair.earlier)
    and not rules.forbids_level(study, pair.feature, pair.later)
}
