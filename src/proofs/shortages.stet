// Shows that a fair question has no more alternatives than exist, by giving each its own number.

part of shortages

// Reads the levels as the digits of a number, where each feature's base is its count of levels.
spec fn number_of(features: [Feature], alternative: [Int]) -> Int {
  if features.is_empty() or alternative.size != features.size { return 0 }
  last = features.size - 1
  number_of(features[..last], alternative[..last]) * features[last].levels.size + alternative[last]
}

proof fn numbers_are_in_range(features: [Feature], alternative: [Int]) {
  require rules.is_complete(features, alternative)
  claim 0 <= number_of(features, alternative) < rules.alternative_count(features)

  if not features.is_empty() {
    last = features.size - 1
    numbers_are_in_range(features[..last], alternative[..last])
  }
}

proof fn numbers_differ(features: [Feature], first: [Int], second: [Int]) {
  require rules.is_complete(features, first), rules.is_complete(features, second)
  claim if number_of(features, first) == number_of(features, second) { first == second }

  if not features.is_empty() {
    last = features.size - 1
    numbers_differ(features[..last], first[..last], second[..last])
  }
}

proof fn fair_questions_fit(study: Study, size: Int) {
  claim if rules.has_fair_question(study, size) { size <= rules.alternative_count(study.features) }

  prove every question: Question {
    if rules.is_fair(study, question) { question.size <= rules.alternative_count(study.features) }
  } by {
    if rules.is_fair(study, question) { distinct_alternatives_fit(study.features, question) }
  }
}

proof fn distinct_alternatives_fit(features: [Feature], question: [Alternative]) {
  require rules.are_complete(features, question), rules.has_no_repeat(question)
  claim question.size <= rules.alternative_count(features)

  prove every alternative in question {
    0 <= number_of(features, alternative) < rules.alternative_count(features)
  } by {
    numbers_are_in_range(features, alternative)
  }

  prove every first in question {
    every second in question {
      if number_of(features, first) == number_of(features, second) { first == second }
    }
  } by {
    numbers_differ(features, first, second)
  }

  pigeonhole_in_range(
    question,
    alternative => number_of(features, alternative),
    0,
    rules.alternative_count(features),
  )
}

// So once the first few features overflow the count, the rest can't bring it back.
proof fn count_only_grows(features: [Feature], length: Int) {
  require 0 <= length <= features.size, every feature in features { feature.levels.size > 0 }
  claim rules.alternative_count(features[..length]) <= rules.alternative_count(features)

  if length < features.size { count_only_grows(features[..features.size - 1], length) }
}
