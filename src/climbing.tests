import ./design { Version }
import ./samples { tree_study, unordered }

// Climbs with the given levels, and watches the comparisons among them.
fn climbed(study: Study, levels: [List<Int>], version: Version, seed: Int) -> Version {
  model = Model.new(study, [])
  pairs = model.pairs.filter(pair => {
    levels[pair.feature].has(pair.earlier) and levels[pair.feature].has(pair.later)
  })

  var outlook = Outlook.new(model, [version], levels, pairs, 2.0, 4) else panic("it has a forecast")
  var revision = Revision.new(study, version), rng = random.new(seed)
  for _ in 0..100 { climb(edit revision, edit outlook, model, levels, edit rng) }

  revision.version()
}

test "a lopsided version is evened out, using only the levels that it may" (seed: Int) {
  version = climbed(unordered([4]), [[0, 1, 3]], [[[0], [1]], [[0], [1]], [[0], [3]]], seed)
  expect version.map(question => question.sorted()).sorted() == [[[0], [1]], [[0], [3]], [[1], [3]]]
}

test "a question can change even if each feature decides all the others" (seed: Int) {
  var rng = random.new(seed)
  study = tree_study(edit rng)
  levels = study.features.map(feature => List.filled_by(feature.levels.size, level => level))
  question = sampling.search(study, 2, edit rng, 100_000) else panic("it's possible")
  expect List.filled_by(2000, _ => varied(study, levels, question, 0, edit rng)).any(tried => {
    tried is some(other) and other != question and rules.find_fault(study, other) is none
  })
}
