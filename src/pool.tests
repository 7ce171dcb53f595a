import random
import ./samples { every_alternative, ordered, tiny_inputs }

fn drain(study: Study, vacancy: Vacancy, steps: Int) -> List<Alternative> {
  var pool = Pool.new(study.features), rng = random.new(1), budget = Budget.new(steps)
  var taken = List<Alternative>()
  while pool.take_next(study, vacancy, edit rng, edit budget) is some(next) { taken.push(next) }
  taken
}

test "a pool hands out each alternative that suits a vacancy once, and no other" (seed: Int) {
  var rng = random.new(seed)
  (features, forbidden) = tiny_inputs(edit rng)
  tiny = Study.new(features, forbidden)
  all = every_alternative(tiny)
  chosen = rng.sample(all, min(all.size, rng.between(1, 3)))
  vacancy = Vacancy { chosen, needs_rival: each(false, true), ideal: all[rng.below(all.size)] }
  suitable = all.filter(next => {
    has_best = chosen.any(best => {
      (chosen + [next]).all(other => rules.outclasses(features, best, other))
    })

    not rules.is_forbidden(tiny, next)
      and chosen.all(other => rules.can_share(tiny, next, other))
      and not (vacancy.needs_rival and has_best)
  })

  taken = drain(tiny, vacancy, Int.max_value())
  expect taken.sorted() == suitable
  if suitable.has(vacancy.ideal) { expect taken[0] == vacancy.ideal }
}

test "a trillion alternatives that are outclassed or forbidden are ruled out in two tries" {
  best_allowed = List.filled(19, 0) + [1]
  vacancy = Vacancy { chosen: [best_allowed], needs_rival: false, ideal: [2; 20] }
  large = ordered([4; 20], [[("t", "0")]])
  expect drain(large, vacancy, 40).is_empty()
  expect drain(large, vacancy, 39) fails OutOfSteps {}
}
