// Settles whether some alternatives can be made up into a fair question, by trying each set of
// others that could join them.

part proofs/filling

import random { Rng }
import ./asked { Asked }
import ./budget { Budget, OutOfSteps }
import ./pool { Pool, Vacancy }
import ./rules { Alternative, Question }
import ./study { Study }

// The start of a question, and the alternatives that haven't been tried after it.
type Attempt { chosen: Question, untried: Pool }

// Follows the kept alternatives with a new one for each of the `ideals`, and tries those that are
// most like their ideals first. Returns none if no such question is fair. `asked` has the questions
// to pass over if another can be found.
pub fn fill(
  study: Study,
  kept: Question,
  ideals: [Alternative],
  asked: Asked,
  edit rng: Rng,
  edit budget: Budget,
) -> Question? fails OutOfSteps {
  proved require rules.are_complete(study.features, kept) and rules.has_no_repeat(kept)
  proved require rules.are_complete(study.features, ideals)
  claim budget.is_within(old budget)
  claim if succeeds and result is some(question) {
    is_filling(study, kept, kept.size + ideals.size, question)
  }

  claim if succeeds and result is none { not can_fill(study, kept, kept.size + ideals.size) }

  // The search only looks for a rival in the last place, so it would be slow to find there's none.
  if ideals.size > 1 {
    proof fillings_have_rivals(study, kept, kept.size + ideals.size)
    var fresh = Pool.new(study.features)
    vacancy = Vacancy { chosen: kept, needs_rival: true, ideal: ideals[0] }
    if fresh.take_next(study, vacancy, edit rng, edit budget) is none { return none }
  }

  var attempts: List<Attempt> = [Attempt { chosen: kept, untried: Pool.new(study.features) }]
  var question = try find_next(study, kept, ideals, edit attempts, edit rng, edit budget)
  while asked.has(question) {
    decreases budget.steps_left

    other = find_next(study, kept, ideals, edit attempts, edit rng, edit budget) catch _ { none }
    question = other else break
  }

  question
}

// Works through the attempts until one leads to a fair question.
fn find_next(
  study: Study,
  kept: Question,
  ideals: [Alternative],
  edit attempts: List<Attempt>,
  edit rng: Rng,
  edit budget: Budget,
) -> Question? fails OutOfSteps {
  spec size = kept.size + ideals.size

  proved require are_attempts_at(study, kept, kept.size + ideals.size, attempts)
  proved require rules.are_complete(study.features, ideals)
  claim budget.is_within(old budget)
  claim if succeeds and result is some(question) {
    is_filling(study, kept, size, question)
      and are_attempts_at(study, kept, size, attempts)
      and 0 <= budget.steps_left < old budget.steps_left
  }

  claim if succeeds and result is none {
    every question: Question { not is_ahead(study, size, old attempts, question) }
  }

  while attempts.pop() is some(attempt) {
    decreases budget.steps_left
    invariant are_attempts_at(study, kept, size, attempts) and budget.is_within(old budget)

    // Every fair question is still ahead, so if the attempts run out, there are none.
    invariant every question: Question {
      if is_ahead(study, size, old attempts, question) { is_ahead(study, size, attempts, question) }
    }

    budget.spend(1)
    chosen = attempt.chosen
    at = chosen.size - kept.size
    if at == ideals.size {
      if rules.find_fault(study, chosen) is none { return chosen }
      budget.spend_on_comparing(chosen.size, chosen.size)
      proof unfair_attempts_lead_nowhere(study, attempt)
      continue
    }

    proof the_rest_are_untried(study, size, attempt)
    var untried = attempt.untried
    vacancy = Vacancy { chosen, needs_rival: at == ideals.size - 1, ideal: ideals[at] }
    next = untried.take_next(study, vacancy, edit rng, edit budget) else continue

    // The questions that have it are tried first, and then those that don't.
    budget.spend(untried.region_count())
    attempts.push(Attempt { chosen, untried })
    attempts.push(Attempt { chosen: chosen + [next], untried })
  }

  none
}

// For claims.

// Whether it's a fair question of this size, with all of the kept alternatives in some order.
pub spec fn is_filling(
  study: Study,
  kept: [Alternative],
  size: Int,
  question: [Alternative],
) -> Bool {
  question.size == size
    and rules.is_fair(study, question)
    and every alternative in kept { question.has(alternative) }
}

pub spec fn can_fill(study: Study, kept: [Alternative], size: Int) -> Bool {
  any question: Question { is_filling(study, kept, size, question) }
}
