// Builds studies for the other tests.

import random { Rng }
import ./study { Feature, Order, Study }

// The features are named a, b, c and so on, and their levels 0, 1, 2 and so on.
pub fn study_of(shapes: [(Int, Order)], forbidden: [List<(Text, Text)>] = []) -> Study {
  var features = List<Feature>()
  for at, (level_count, order) in shapes {
    levels = List.filled_by(level_count, level => "{level}")
    features.push(Feature { name: "{Char(u8(Int('a') + at))}", levels, order })
  }

  Study.new(features, forbidden)
}

// A study whose features have these numbers of levels, and no order.
pub fn unordered(level_counts: [Int], forbidden: [List<(Text, Text)>] = []) -> Study {
  study_of(level_counts.map(count => (count, Order.unordered)), forbidden)
}

// The same, with the best level of each feature first.
pub fn ordered(level_counts: [Int], forbidden: [List<(Text, Text)>] = []) -> Study {
  study_of(level_counts.map(count => (count, Order.best_first)), forbidden)
}

// The features and forbidden combinations of a study that's small enough to search in full, and is
// often cramped or impossible.
pub fn tiny_inputs(edit rng: Rng) -> (List<Feature>, List<List<(Text, Text)>>) {
  orders = Order.all[rng.below(2)..]
  shapes =
    List.filled_by(rng.between(1, 3), _ => (rng.between(1, 3), orders[rng.below(orders.size)]))
  features = study_of(shapes).features
  forbidden = List.filled_by(rng.between(0, 3), _ => {
    rng.sample(features, rng.between(1, 3)).map(feature => {
      (feature.name, feature.levels[rng.below(feature.levels.size)])
    })
  })

  (features, forbidden)
}
