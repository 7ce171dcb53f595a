// Builds studies for the other tests.

import ./study { Feature, Order, Study }

// The features are named a, b, c and so on, and their levels 0, 1, 2 and so on.
pub fn study_of(shapes: [(Int, Order)], forbidden: [List<(Text, Text)>] = []) -> Study {
  var features = List<Feature>()
  for at, (level_count, order) in shapes {
    levels = List.filled_by(level_count, level => "{level}")
    features.push(Feature { name: "{Char(u8(Int('a') + at))}", levels, order })
  }

  Study.new(features, forbidden)
}

// A study whose features have these numbers of levels, and no order.
pub fn unordered(level_counts: [Int], forbidden: [List<(Text, Text)>] = []) -> Study {
  study_of(level_counts.map(count => (count, Order.unordered)), forbidden)
}

// The same, with the best level of each feature first.
pub fn ordered(level_counts: [Int], forbidden: [List<(Text, Text)>] = []) -> Study {
  study_of(level_counts.map(count => (count, Order.best_first)), forbidden)
}
