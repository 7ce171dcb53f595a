// Counts how often levels, and pairs of levels, are shown.

import ./checked
import ./rules { Alternative }
import ./study { Feature }

// Indexed by [feature][level].
pub type LevelCounts = List<List<Int>>

// Indexed by [first feature][second feature][first's level][second's level].
pub type PairCounts = List<List<List<List<Int>>>>

pub fn count_levels(features: [Feature], shown: [Alternative]) -> LevelCounts {
  proved require rules.are_complete(features, shown)
  claim are_level_counts(result, features, shown)

  List.filled_by(features.size, feature => tabulate(features, shown, feature))
}

pub fn count_pairs(features: [Feature], shown: [Alternative]) -> PairCounts {
  proved require rules.are_complete(features, shown)
  claim are_pair_counts(result, features, shown)

  List.filled_by(features.size, first => {
    List.filled_by(features.size, second => cross_tabulate(features, shown, first, second))
  })
}

fn tabulate(features: [Feature], shown: [Alternative], feature: Int) -> List<Int> {
  require 0 <= feature < features.size
  proved require rules.are_complete(features, shown)
  claim result.size == features[feature].levels.size
  claim every level, count in result { count == times_shown(shown, feature, level) }

  var counts = List.filled(features[feature].levels.size, 0)
  for alternative in shown { counts[alternative[feature]] += 1 }
  counts
}

fn cross_tabulate(
  features: [Feature],
  shown: [Alternative],
  first: Int,
  second: Int,
) -> List<List<Int>> {
  require 0 <= first < features.size and 0 <= second < features.size
  proved require rules.are_complete(features, shown)
  claim is_cross_table(result, features, shown, first, second)

  var counts =
    List.filled(features[first].levels.size, List.filled(features[second].levels.size, 0))

  for at, alternative in shown {
    invariant is_cross_table(counts, features, shown[..at], first, second)

    checked.increment(edit counts[alternative[first]][alternative[second]])
  }

  counts
}

// What the counts mean, for claims.

pub spec fn are_level_counts(
  counts: LevelCounts,
  features: [Feature],
  shown: [Alternative],
) -> Bool {
  counts.size == features.size and every feature, row in counts {
    row.size == features[feature].levels.size
      and every level, count in row { count == times_shown(shown, feature, level) }
  }
}

pub spec fn are_pair_counts(counts: PairCounts, features: [Feature], shown: [Alternative]) -> Bool {
  counts.size == features.size and every first, tables in counts {
    tables.size == features.size
      and every second, cross in tables { is_cross_table(cross, features, shown, first, second) }
  }
}

spec fn is_cross_table(
  counts: [List<Int>],
  features: [Feature],
  shown: [Alternative],
  first: Int,
  second: Int,
) -> Bool {
  0 <= first < features.size
    and 0 <= second < features.size
    and counts.size == features[first].levels.size
    and every first_level, row in counts {
      row.size == features[second].levels.size and every second_level, count in row {
        count == shown.count(
          each => each.get(first) == first_level and each.get(second) == second_level
        )
      }
    }
}

spec fn times_shown(shown: [Alternative], feature: Int, level: Int) -> Int {
  shown.count(alternative => alternative.get(feature) == level)
}
