// Gives up as much of a version's balance as it takes to bring the design's variances down.

import random { Rng }
import ./blind_spots { BlindSpots }
import ./checked
import ./design { Version }
import ./draft { Cost, Draft }
import ./forecast { Change, Forecast }
import ./guesses { Worths }
import ./rules
import ./study
import ./swaps

// How many swaps to try for each cell. A plan's `effort` has no say, since a low one mustn't be an
// excuse for a ruined design.
const effort = 20

pub data Goal {
  // The most that any watched variance should be.
  ceiling: F64,
  // Whether that's worth a repeated or dull question.
  allows_blemishes: Bool,
  worths: read Worths,
  // Fair questions to borrow. In a cramped study, no swap might come upon one that's needed.
  lenders: [Version],
  // The blind spots that the earlier versions left, and how many of them this one may leave.
  earlier_spots: read BlindSpots,
  max_spots: Int,
}

// The forecast is for the whole design, with the draft in it, and is kept up to date.
pub fn catch_up(edit draft: Draft, edit forecast: Forecast, goal: Goal, edit rng: Rng) {
  proved require draft.is_settled()
    and forecast.features == draft.study.features
    and suits(goal, draft)
  claim draft.is_settled() and forecast.features == draft.study.features
  claim draft.study == old draft.study
  claim draft.question_count == old draft.question_count
    and draft.question_size == old draft.question_size

  var excess = excess_of(forecast.variances, goal.ceiling)
  if excess == 0.0 { return }

  var kept = copy draft.questions
  tries = checked.multiply(effort, draft.cell_count())
  for tried in 0..tries {
    invariant kept.size == draft.question_count
      and rules.are_well_formed(draft.study.features, kept)

    // Once there's no excess, the rest of the tries win back what balance they can.
    if excess > 0.0 {
      try_bold_change(edit draft, goal.lenders, is_halfway: tried == tries / 2, edit rng)
    } else {
      swaps.try_swap(edit draft, edit rng)
    }

    if judge(edit draft, kept, forecast, goal, excess) is some(change) {
      for at in draft.changed_questions() { kept[at] = draft.questions[at] }
      draft.keep()
      forecast.apply(change)
      excess = excess_of(forecast.variances, goal.ceiling)
    } else {
      draft.undo()
    }
  }
}

// Makes one change to a draft that's still over the ceiling, which the caller has to keep or undo.
fn try_bold_change(edit draft: Draft, lenders: [Version], is_halfway: Bool, edit rng: Rng) {
  proved require lenders.size > 0 and can_lend(lenders, draft)

  if is_halfway {
    // Small changes have got stuck, so it may be better to start from the last lender.
    for at, question in lenders[lenders.size - 1] { draft.set_question(at, question) }
  } else if rng.below(4) == 0 {
    borrow(edit draft, lenders, edit rng)
  } else {
    swaps.try_swap(edit draft, edit rng)
  }
}

// If the draft's changes are worth keeping, returns what they'd do to the forecast. That and the
// excess are for the `kept` questions, which the draft had before. The slowest tests come last.
fn judge(edit draft: Draft, kept: Version, forecast: Forecast, goal: Goal, excess: F64) -> Change? {
  proved require forecast.features == draft.study.features and suits(goal, draft)
  proved require kept.size == draft.question_count
    and rules.are_well_formed(draft.study.features, kept)
  claim if result is some(change) {
    forecast.can_apply(change) and rules.are_fair(draft.study, draft.questions)
  }

  changed = draft.changed_questions()
  if changed.is_empty() { return none }

  cost = try draft.cost_within(cost_limit(goal, excess))
  removed = changed.map(at => kept[at])
  change = try forecast.replacing(goal.worths, removed, changed.map(at => draft.questions[at]))

  // It has to lower the excess, or else leave it as it is at no cost.
  is_no_worse = (excess_of(change.variances, goal.ceiling), cost) <= (excess, Cost {})
  if is_no_worse and goal.earlier_spots.after(draft.questions).count() <= goal.max_spots {
    change
  } else {
    none
  }
}

// Any imbalance is worth it while there's an excess, and none is afterwards.
fn cost_limit(goal: Goal, excess: F64) -> Cost {
  if not excess > 0.0 { return Cost {} }
  Cost {
    blemishes: if goal.allows_blemishes { Int.max_value() } else { 0 },
    imbalance: Int.max_value(),
  }
}

// The squares make the variances that are furthest over the ceiling count for the most.
fn excess_of(variances: [F64], ceiling: F64) -> F64 {
  variances.sum(variance => max(0.0, variance - ceiling).powi(2))
}

// Half of the questions come from the last lender, which is the likeliest to have something new.
fn borrow(edit draft: Draft, lenders: [Version], edit rng: Rng) {
  proved require lenders.size > 0 and can_lend(lenders, draft)

  lender = lenders[if rng.below(2) == 0 { lenders.size - 1 } else { rng.below(lenders.size) }]
  draft.set_question(rng.below(draft.question_count), lender[rng.below(lender.size)])
}

// For claims.

spec fn suits(goal: Goal, draft: Draft) -> Bool {
  study.is_level_table(goal.worths, draft.study.features)
    and goal.earlier_spots.features == draft.study.features
    and goal.lenders.size > 0
    and can_lend(goal.lenders, draft)
}

pub spec fn can_lend(lenders: [Version], draft: Draft) -> Bool {
  design.are_all_fair(draft.study, lenders) and every lender in lenders {
    design.has_size(lender, draft.question_count, draft.question_size)
  }
}
