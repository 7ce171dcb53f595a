import random
import ./samples { study_of }

fn recount(features: [Feature], questions: [Question]) -> Int {
  var total = 0
  for at, question in questions {
    total += questions[..at].count(other => other.sorted() == question.sorted())
    total += Int(
      question.any(best => question.all(other => rules.outclasses(features, best, other)))
    )
  }

  total
}

test "the running count of blemishes matches a recount" (seed: Int) {
  var rng = random.new(seed)
  features = study_of([(2, :unordered), (2, :best_first)]).features
  alternatives: List<Alternative> = [[0, 0], [0, 1], [1, 0], [1, 1]]
  var questions = List.filled_by(5, _ => rng.sample(alternatives, 2))
  var blemishes = Blemishes.new(features, questions)
  for _ in 0..10 {
    before = recount(features, questions)
    changed = rng.sample([0, 1, 2, 3, 4], rng.between(0, 2))
    for at in changed { questions[at] = rng.sample(alternatives, 2) }

    expect blemishes.rise(features, questions, changed) == recount(features, questions) - before
    expect blemishes.count == before
    blemishes.update(features, questions, changed)
  }
}
