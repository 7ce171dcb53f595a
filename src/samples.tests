// Builds studies for the other tests.

import random { Rng }
import ./rules { Alternative, Question }
import ./sampling
import ./study { Feature, Order, Study }

// The features are named a, b, c and so on, and their levels 0, 1, 2 and so on.
pub fn study_of(shapes: [(Int, Order)], forbidden: [List<(Text, Text)>] = []) -> Study {
  var features = List<Feature>()
  for at, (level_count, order) in shapes {
    levels = List.filled_by(level_count, level => "{level}")
    features.push(Feature { name: "{Char(u8(Int('a') + at))}", levels, order })
  }

  Study.new(features, forbidden)
}

// A study whose features have these numbers of levels, and no order.
pub fn unordered(level_counts: [Int], forbidden: [List<(Text, Text)>] = []) -> Study {
  study_of(level_counts.map(count => (count, Order.unordered)), forbidden)
}

// The same, with the best level of each feature first.
pub fn ordered(level_counts: [Int], forbidden: [List<(Text, Text)>] = []) -> Study {
  study_of(level_counts.map(count => (count, Order.best_first)), forbidden)
}

// Two brands with no order, of which just the first is allowed, and some prices. So the cheapest
// alternative is always plainly best, but that only shows once a question is full.
pub fn one_allowed_brand(price_count: Int) -> Study {
  study_of([(2, :unordered), (price_count, :best_first)], [[("a", "1")]])
}

// The features and forbidden combinations of a study that's small enough to search in full, and is
// often cramped or impossible.
pub fn tiny_inputs(edit rng: Rng) -> (List<Feature>, List<List<(Text, Text)>>) {
  orders = Order.all[rng.below(2)..]
  shapes =
    List.filled_by(rng.between(1, 3), _ => (rng.between(1, 3), orders[rng.below(orders.size)]))
  features = study_of(shapes).features
  forbidden = List.filled_by(rng.between(0, 3), _ => {
    rng.sample(features, rng.between(1, 3)).map(feature => {
      (feature.name, feature.levels[rng.below(feature.levels.size)])
    })
  })

  (features, forbidden)
}

// Forbidden ones are included.
pub fn every_alternative(study: Study) -> List<Alternative> {
  var alternatives: List<Alternative> = [[]]
  for feature in study.features {
    alternatives = alternatives.flat_map(start => {
      List.filled_by(feature.levels.size, level => start + [level])
    })
  }

  alternatives
}

// Tries every way to fill the question from the rest, with no shortcuts.
pub fn has_filling(study: Study, question: Question, size: Int, rest: [Alternative]) -> Bool {
  if question.size == size { return rules.find_fault(study, question) is none }
  any at, next in rest { has_filling(study, question + [next], size, rest[at + 1..]) }
}

// A study with more features than a test could search, and a question that's known to be fair.
pub data Possible {
  features: List<Feature>,
  forbidden: List<List<(Text, Text)>>,
  question: Question,
}

// The question is chosen first, and then combinations are forbidden around it, sometimes so many
// that the study is cramped.
pub fn possible_study(edit rng: Rng) -> Possible {
  size = rng.between(2, 4)
  orders = Order.all[rng.below(2)..]
  var shapes =
    List.filled_by(rng.between(2, 6), _ => (rng.between(1, 4), orders[rng.below(orders.size)]))
  var question = List.filled_by(size, _ => shapes.map(((count, _)) => rng.below(count)))

  // Two features that pull in opposite directions make each two alternatives a trade-off.
  for order in [Order.best_first, :worst_first] {
    at = rng.between(0, shapes.size)
    shapes.insert(at, (size + rng.below(2), order))
    for level, edit alternative in question { alternative.insert(at, level) }
  }

  study = study_of(shapes)
  shown = question.map(alternative => study.level_names(alternative))
  var forbidden = List<List<(Text, Text)>>()
  for _ in 0..rng.below(1 << rng.below(7)) {
    settings = rng.sample(List.filled_by(shapes.size, at => at), rng.between(2, 3))
      .map(at => (at, "{rng.below(shapes[at].0)}"))
    if shown.any(names => settings.all(((at, level)) => names[at] == level)) { continue }
    forbidden.push(settings.map(((at, level)) => (study.features[at].name, level)))
  }

  Possible { features: study.features, forbidden, question }
}

pub fn Possible.study(self) -> Study { Study.new(@features, @forbidden) }

// Fair questions that nothing has improved. Some may be the same.
pub fn Possible.random_version(self, question_count: Int, edit rng: Rng) -> List<Question> {
  study = @study()
  List.filled_by(
    question_count,
    _ => sampling.random_question(study, @question.size, edit rng) else @question,
  )
}

// A study in which any one feature's level decides all the others, through a random tree of ties.
// Where a feature is listed says nothing about its place in the tree.
pub fn tree_study(edit rng: Rng) -> Study {
  features = unordered(List.filled(rng.between(2, 12), rng.between(2, 5))).features
  tree = rng.sample(features, features.size)
  var forbidden = List<List<(Text, Text)>>()
  for at in 1..tree.size {
    (parent, child) = (tree[rng.below(at)], tree[at])
    for level, partner in rng.sample(child.levels, child.levels.size) {
      for other in child.levels.filter(each => each != partner) {
        forbidden.push([(parent.name, parent.levels[level]), (child.name, other)])
      }
    }
  }

  Study.new(features, forbidden)
}

// A study whose orders and forbidden combinations often rule out even counts. It may be impossible.
pub fn lopsided_study(edit rng: Rng) -> Study {
  orders = Order.all[rng.below(2)..]
  shapes =
    List.filled_by(rng.between(2, 6), _ => (rng.between(2, 5), orders[rng.below(orders.size)]))
  features = study_of(shapes).features
  var forbidden = List<List<(Text, Text)>>()
  for _ in 0..rng.below(4) {
    [first, second] = rng.sample(features, 2) else panic("there are two")
    level = first.levels[rng.below(first.levels.size)]
    for other in rng.sample(second.levels, rng.between(1, second.levels.size - 1)) {
      forbidden.push([(first.name, level), (second.name, other)])
    }
  }

  study_of(shapes, forbidden)
}
