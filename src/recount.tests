// Scores a version from nothing, for the tests of the code that changes one.

import ./counts
import ./design { Version }
import ./draft { Cost }
import ./rules { Alternative, Question }
import ./study { Feature }
import ./tally

fn sum_of_squares(row: [Int]) -> Int { row.sum(count => count * count) }

// The imbalance, worked out from nothing.
pub fn imbalance(features: [Feature], earlier: [Alternative], version: Version) -> Int {
  own = version.flat_map(question => question)
  var total = 0
  for shown in [own, earlier + own] {
    total += tally.level_weight * counts.count_levels(features, shown).sum(sum_of_squares)
    for first, tables in counts.count_pairs(features, shown) {
      total += tables[..first].sum(cross => cross.sum(sum_of_squares))
    }
  }

  overlap = version.sum(question => counts.count_levels(features, question).sum(sum_of_squares))
  total + 2 * (features.size - 1) * overlap
}

// One for each two questions that are the same, and each two alternatives that are no trade-off.
pub fn blemishes(features: [Feature], version: Version) -> Int {
  var total = 0
  for at, question in version {
    total += version[..at].count(other => other.sorted() == question.sorted())
    for better in question {
      total += question.count(
        worse => worse != better and rules.outclasses(features, better, worse)
      )
    }
  }

  total
}

// How many questions have an alternative that's at least as good as another on every feature.
pub fn dull_count(features: [Feature], questions: [Question]) -> Int {
  questions.count(question => {
    question.any(first => question.count(other => rules.outclasses(features, first, other)) > 1)
  })
}

// How much worse the second version is than the first.
pub fn cost(features: [Feature], earlier: [Alternative], before: Version, after: Version) -> Cost {
  Cost {
    blemishes: blemishes(features, after) - blemishes(features, before),
    imbalance: imbalance(features, earlier, after) - imbalance(features, earlier, before),
  }
}
