// Shows that the search passes over no fair question.
//
// The search's position is `chosen` and `candidate`. A question is still ahead if it has the first
// few chosen alternatives, and all its others come after the next one that was tried. Every fair
// question is ahead at the start, each move keeps it so, and none is ahead at the end.

part of exhaustive

// Whether an alternative is no earlier in dictionary order than `start`, which may be unfinished.
spec fn is_from(alternative: [Int], start: [Int]) -> Bool {
  start.size <= alternative.size and every at in 0..start.size {
    alternative[..at] != start[..at] or alternative[at] >= start[at]
  }
}

spec fn is_after(alternative: [Int], other: [Int]) -> Bool {
  alternative != other and is_from(alternative, other)
}

// Whether `next` is allowed, and no allowed alternative comes between the two.
spec fn is_next(study: Study, last: [Int], next: [Int]) -> Bool {
  rules.may_be_shown(study, next) and every other: Alternative {
    if rules.may_be_shown(study, other) and is_after(other, last) { is_from(other, next) }
  }
}

spec fn is_last(study: Study, last: [Int]) -> Bool {
  every other: Alternative {
    not (rules.may_be_shown(study, other) and is_after(other, last))
  }
}

// Whether the question has the first `depth` chosen alternatives, and its others are yet to be
// tried.
spec fn is_ahead_at(
  question: [Alternative],
  chosen: [Alternative],
  candidate: [Int],
  depth: Int,
) -> Bool {
  0 <= depth <= chosen.size
    and (every at in 0..depth { question.has(chosen[at]) })
    and every alternative in question {
      chosen[..depth].has(alternative)
        or is_after(alternative, if depth < chosen.size { chosen[depth] } else { candidate })
    }
}

spec fn is_ahead(question: [Alternative], chosen: [Alternative], candidate: [Int]) -> Bool {
  any depth in 0..=chosen.size { is_ahead_at(question, chosen, candidate, depth) }
}

spec fn is_wanted(study: Study, size: Int, question: [Alternative]) -> Bool {
  question.size == size and rules.is_fair(study, question)
}

spec fn has_missed_nothing(
  study: Study,
  size: Int,
  chosen: [Alternative],
  candidate: [Int],
) -> Bool {
  every question: Question {
    if is_wanted(study, size, question) { is_ahead(question, chosen, candidate) }
  }
}

// With no candidates left, the chosen alternatives are too few to be a whole question.
proof fn backing_up_misses_nothing(study: Study, size: Int, chosen: [Alternative], last: [Int]) {
  require has_missed_nothing(study, size, chosen, last), is_last(study, last), chosen.size < size
  claim if chosen.size == 0 {
    not rules.has_fair_question(study, size)
  } else {
    has_missed_nothing(study, size, chosen[..chosen.size - 1], chosen[chosen.size - 1])
  }

  prove every question: Question {
    if is_wanted(study, size, question) { not is_ahead_at(question, chosen, last, chosen.size) }
  } by {
    if every alternative in question { chosen.has(alternative) } {
      pigeonhole(question, alternative => alternative, chosen)
    }
  }
}

// A candidate that clashes with a chosen alternative isn't in any fair question that has that one.
proof fn skipping_misses_nothing(
  study: Study,
  size: Int,
  chosen: [Alternative],
  last: [Int],
  next: [Int],
) {
  require has_missed_nothing(study, size, chosen, last), is_next(study, last, next)
  require any other in chosen { not rules.are_compatible(study.features, next, other) }
  claim has_missed_nothing(study, size, chosen, next)
}

// A question that has the candidate is ahead one level deeper. One that doesn't stays where it was.
proof fn choosing_misses_nothing(
  study: Study,
  size: Int,
  chosen: [Alternative],
  last: [Int],
  next: Alternative,
) {
  require has_missed_nothing(study, size, chosen, last), is_next(study, last, next)
  claim has_missed_nothing(study, size, chosen + [next], next)

  prove every question: Question {
    if is_wanted(study, size, question) { is_ahead(question, chosen + [next], next) }
  } by {
    prove if is_ahead_at(question, chosen, last, chosen.size) {
      is_ahead_at(
        question,
        chosen + [next],
        next,
        if question.has(next) { chosen.size + 1 } else { chosen.size },
      )
    }
  }
}

// If a fair question had all of a full set, it would be that set in some order, which would be
// fair.
proof fn dropping_misses_nothing(study: Study, size: Int, chosen: [Alternative]) {
  require chosen.size == size,
    size > 0,
    rules.has_no_repeat(chosen),
    not rules.is_fair(study, chosen)
  require has_missed_nothing(study, size, chosen, chosen[size - 1])
  claim has_missed_nothing(study, size, chosen[..size - 1], chosen[size - 1])

  prove every question: Question {
    if is_wanted(study, size, question) { is_ahead(question, chosen[..size - 1], chosen[size - 1]) }
  } by {
    if every alternative in chosen { question.has(alternative) } {
      rules.order_keeps_fairness(study, question, chosen)
    }
  }
}
