import random
import ./recount
import ./rules { Alternative, Question }
import ./samples { possible_study, unordered }
import ./study { Study }
import ./tally { Tally }

fn tally_of(study: Study, shown: [Alternative]) -> Tally {
  var tally = Tally.new(study.features)
  for alternative in shown { tally.add(alternative) }
  tally
}

test "a swap is accepted exactly when it's fair and within the limit, at its recounted cost" (
  seed: Int,
) {
  var rng = random.new(seed)
  possible = possible_study(edit rng)
  study = possible.study()
  earlier = possible.random_version(rng.between(0, 3), edit rng).flat_map(question => question)
  var kept = possible.random_version(rng.between(1, 4), edit rng)
  var draft = Draft.new(study, kept, tally_of(study, earlier))
  for _ in 0..30 {
    try_swap(edit draft, edit rng)
    limit = Cost { blemishes: rng.between(-1, 1), imbalance: rng.between(-1, 1) * rng.below(100) }
    cost = recount.cost(study.features, earlier, kept, draft.questions)
    is_fair = draft.questions.all(question => rules.find_fault(study, question) is none)
    is_accepted = is_fair and cost <= limit
    expect draft.cost_within(limit) == if is_accepted { some(cost) } else { none }

    if is_accepted {
      draft.keep()
      kept = draft.questions
    } else {
      draft.undo()
    }

    expect draft.questions == kept
  }
}

test "balancing never makes a version worse, and passes on the right counts" (seed: Int) {
  var rng = random.new(seed)
  possible = possible_study(edit rng)
  study = possible.study()
  earlier = possible.random_version(rng.between(0, 3), edit rng).flat_map(question => question)
  var draft =
    Draft.new(study, possible.random_version(rng.between(1, 4), edit rng), tally_of(study, earlier))
  for _ in 0..4 {
    before = draft.questions
    balance(edit draft, 1, edit rng)
    expect recount.cost(study.features, earlier, before, draft.questions) <= Cost {}
  }

  (version, overall) = draft.finish()
  var passed_on = copy overall
  var recounted = tally_of(study, earlier + version.flat_map(question => question))
  for at, feature in study.features {
    for level in 0..feature.levels.size {
      alternative = version[0][0]
      expect passed_on.change(alternative, at, level) == recounted.change(alternative, at, level)
    }
  }
}

// A study in which a and b have to be at the same one of two levels.
fn tied_study() -> Study {
  unordered([2, 2, 2], [[("a", "0"), ("b", "1")], [("a", "1"), ("b", "0")]])
}

test "an exchange takes a tied feature along, in both alternatives" {
  study = tied_study()
  var rng = random.new(1), successes = 0
  var draft = Draft.new(study, [[[0, 0, 0], [1, 1, 1]]], Tally.new(study.features))
  first = Cell { question: 0, alternative: 0, feature: 0 }
  for _ in 0..100 {
    exchange(edit draft, first, Cell { ..first, alternative: 1 }, edit rng)
    if draft.questions == [[[1, 1, 0], [0, 0, 1]]] { successes += 1 }
    draft.undo()
  }

  // Each alternative gets three tries at an even chance, so both are allowed 77% of the time.
  expect successes >= 60
}

test "some swaps replace a whole question" {
  study = unordered([9; 6])
  var rng = random.new(1), replaced = 0
  var draft = Draft.new(study, [[[0; 6], [1; 6]]], Tally.new(study.features))
  for _ in 0..2000 {
    try_swap(edit draft, edit rng)
    if draft.questions[0][0].count(level => level != 0) > 1 { replaced += 1 }
    draft.undo()
  }

  expect replaced > 0
}

test "a swap that makes no difference is kept" {
  study = unordered([2])
  var rng = random.new(1), seen = Set<List<Question>>()
  var draft = Draft.new(study, [[[0], [1]]], Tally.new(study.features))
  for _ in 0..100 {
    balance(edit draft, 1, edit rng)
    seen.add(draft.questions)
  }

  expect seen.size == 2
}
