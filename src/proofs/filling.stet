// Shows that the search passes over no fair question.
//
// An attempt leads to a question that has all its chosen alternatives, and whose others are all
// untried. The first attempt leads to every filling, and each step leaves some attempt that does.

part of filling

spec fn are_attempts_at(study: Study, kept: [Alternative], size: Int, attempts: [Attempt]) -> Bool {
  every attempt in attempts {
    attempt.untried.features == study.features
      and kept.size <= attempt.chosen.size <= size
      and rules.are_complete(study.features, attempt.chosen)
      and rules.has_no_repeat(attempt.chosen)
      and every alternative in kept { attempt.chosen.has(alternative) }
  }
}

spec fn leads_to(study: Study, size: Int, attempt: Attempt, question: [Alternative]) -> Bool {
  is_filling(study, attempt.chosen, size, question) and every alternative in question {
    attempt.chosen.has(alternative) or attempt.untried.has(alternative)
  }
}

spec fn is_ahead(study: Study, size: Int, attempts: [Attempt], question: [Alternative]) -> Bool {
  any attempt in attempts { leads_to(study, size, attempt, question) }
}

// If a fair question had all of a full set, it would be that set in some order, which would be
// fair.
proof fn unfair_attempts_lead_nowhere(study: Study, attempt: Attempt) {
  require rules.has_no_repeat(attempt.chosen), not rules.is_fair(study, attempt.chosen)
  claim every question: Question {
    not leads_to(study, attempt.chosen.size, attempt, question)
  } by {
    if is_filling(study, attempt.chosen, attempt.chosen.size, question) {
      rules.order_keeps_fairness(study, question, attempt.chosen)
    }
  }
}

proof fn the_rest_are_untried(study: Study, size: Int, attempt: Attempt) {
  require rules.has_no_repeat(attempt.chosen), attempt.chosen.size < size
  claim every question: Question {
    if leads_to(study, size, attempt, question) {
      (any next in question { not attempt.chosen.has(next) }) and every next in question {
        attempt.chosen.has(next)
          or pool.suits(study, attempt.chosen, attempt.chosen.size == size - 1, next)
      }
    }
  } by {
    if leads_to(study, size, attempt, question) { the_rest_suit(study, attempt.chosen, question) }
  }
}

// A larger question has some other alternative, and each of its others suits the vacancy.
proof fn the_rest_suit(study: Study, chosen: [Alternative], question: [Alternative]) {
  require is_filling(study, chosen, question.size, question)
  require rules.has_no_repeat(chosen), chosen.size < question.size
  claim any next in question { not chosen.has(next) }
  claim every next in question {
    chosen.has(next) or pool.suits(study, chosen, chosen.size == question.size - 1, next)
  } by {
    if not chosen.has(next) and chosen.size == question.size - 1 {
      rules.order_keeps_fairness(study, question, chosen + [next])
    }
  }

  if every next in question { chosen.has(next) } {
    pigeonhole(question, alternative => alternative, chosen)
  }
}

proof fn fillings_have_rivals(study: Study, kept: [Alternative], size: Int) {
  require rules.has_no_repeat(kept), kept.size < size
  claim every question: Question {
    if is_filling(study, kept, size, question) {
      any next in question { pool.suits(study, kept, true, next) }
    }
  } by {
    if is_filling(study, kept, size, question) { filling_has_rival(study, kept, question) }
  }
}

// If one of the kept alternatives is as good as all the others, something has to stop it from being
// plainly best. If none is, any other alternative will do.
proof fn filling_has_rival(study: Study, kept: [Alternative], question: [Alternative]) {
  require is_filling(study, kept, question.size, question)
  require rules.has_no_repeat(kept), kept.size < question.size
  claim any next in question { pool.suits(study, kept, true, next) }

  the_rest_suit(study, kept, question)
  if kept.first_where(each => kept.all(other => rules.is_as_good(study.features, each, other)))
      is some(best) {
    prove any next in question { not rules.is_as_good(study.features, best, next) }
  }
}
