import random
import ./recount
import ./rules { Alternative }
import ./samples { possible_study, unordered }
import ./study { Study }
import ./tally { Tally }

fn tally_of(study: Study, shown: [Alternative]) -> Tally {
  var tally = Tally.new(study.features)
  for alternative in shown { tally.add(alternative) }
  tally
}

test "a swap is accepted exactly when it's fair and within the limit, at its recounted cost" (
  seed: Int,
) {
  var rng = random.new(seed)
  possible = possible_study(edit rng)
  study = possible.study()
  earlier = possible.random_version(rng.between(0, 3), edit rng).flat_map(question => question)
  var kept = possible.random_version(rng.between(1, 4), edit rng)
  var draft = Draft.new(study, kept, tally_of(study, earlier))
  for _ in 0..30 {
    try_swap(edit draft, edit rng)
    limit = Cost { blemishes: rng.between(-1, 1), imbalance: rng.between(-1, 1) * rng.below(100) }
    cost = recount.cost(study.features, earlier, kept, draft.questions)
    is_fair = draft.questions.all(question => rules.find_fault(study, question) is none)
    is_accepted = is_fair and cost <= limit
    expect draft.cost_within(limit) == if is_accepted { some(cost) } else { none }

    if is_accepted {
      draft.keep()
      kept = draft.questions
    } else {
      draft.undo()
    }

    expect draft.questions == kept
  }
}

test "balancing never makes a version worse, and passes on the right counts" (seed: Int) {
  var rng = random.new(seed)
  possible = possible_study(edit rng)
  study = possible.study()
  earlier = possible.random_version(rng.between(0, 3), edit rng).flat_map(question => question)
  var draft =
    Draft.new(study, possible.random_version(rng.between(1, 4), edit rng), tally_of(study, earlier))
  for _ in 0..4 {
    before = draft.questions
    balance(edit draft, 1, edit rng)
    expect recount.cost(study.features, earlier, before, draft.questions) <= Cost {}
  }

  (version, overall) = draft.finish()
  var passed_on = copy overall
  var recounted = tally_of(study, earlier + version.flat_map(question => question))
  for at, feature in study.features {
    for level in 0..feature.levels.size {
      alternative = version[0][0]
      expect passed_on.change(alternative, at, level) == recounted.change(alternative, at, level)
    }
  }
}
