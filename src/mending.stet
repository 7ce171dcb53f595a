// Makes room for today's offer in a question that would be unfair with it, by replacing as few of
// its made-up alternatives as it can.

import random { Rng }
import ./asked { Asked }
import ./budget { Budget, OutOfSteps }
import ./filling
import ./rules { Alternative, Question }
import ./shortages
import ./study { Study }
import ./subsets { Walk }

// A try at keeping certain alternatives gets one of this many shares of the limit, so that a hard
// one can't use up the steps of all the others.
const shares = 100

type Mending {
  study: Study,
  question: Question,
  offer: Alternative,
  asked: read Asked,
  rng: Rng,
  budget: Budget,
}
  claim rules.is_fair(@study, @question) and rules.is_complete(@study.features, @offer)
  claim @budget.steps_left >= 0

// Returns the question with the offer at its end, or none if no question of that size can have it.
// It avoids those that are `asked` already.
pub fn mend(
  study: Study,
  question: Question,
  offer: Alternative,
  asked: Asked,
  search_limit: Int,
  seed: Int,
) -> Question? fails OutOfSteps {
  proved require rules.is_fair(study, question) and rules.is_complete(study.features, offer)
  proved require search_limit >= 0
  claim terminates
  claim never panics
  claim if succeeds and result is some(mended) {
    rules.is_fair(study, mended) and is_extended(mended, question, offer)
  }

  claim if succeeds and result is none { not filling.can_fill(study, [offer], question.size + 1) }

  if shortages.has_too_few_alternatives(study, question.size + 1) { return none }

  var mending = Mending.new(study, question, offer, asked, search_limit, seed)
  share = search_limit / shares
  keepable = mending.keepable()
  if (mending.find_keeping(keepable, share) catch _ { none }) is some(found) {
    return arranged(proof_only(study), found, question, offer)
  }

  // Starting from nothing settles whether it can be done at all.
  start = try mending.find_keeping([], search_limit)
  arranged(proof_only(study), mending.keep_more(start, keepable, share), question, offer)
}

// Looks for another way to mend a question, which isn't `asked` and replaces no more than the
// `repeat` did. Returns none if there's no such way, or if the steps run out.
pub fn mend_differently(
  study: Study,
  question: Question,
  offer: Alternative,
  repeat: Question,
  asked: Asked,
  search_limit: Int,
  seed: Int,
) -> Question? {
  proved require rules.is_fair(study, question) and rules.is_complete(study.features, offer)
  proved require search_limit >= 0
  claim terminates
  claim never panics
  claim if result is some(mended) {
    rules.is_fair(study, mended) and is_extended(mended, question, offer)
  }

  var mending = Mending.new(study, question, offer, asked, search_limit, seed)
  keepable = mending.keepable()
  found = mending.find_unasked(keepable, count_among(keepable, repeat)) catch _ { none }
  arranged(proof_only(study), try found, question, offer)
}

fn Mending.new(
  study: Study,
  question: Question,
  offer: Alternative,
  asked: read Asked,
  search_limit: Int,
  seed: Int,
) -> Mending {
  proved require rules.is_fair(study, question) and rules.is_complete(study.features, offer)
  proved require search_limit >= 0

  Mending { study, question, offer, asked, rng: random.new(seed), budget: Budget.new(search_limit) }
}

// The made-up alternatives that could each share a question with the offer.
fn Mending.keepable(self) -> List<Alternative> {
  claim not result.has(@offer)

  @question.filter(alternative => rules.can_share(@study, alternative, @offer))
}

// Together, the keepable alternatives may leave no room for the new ones. This looks for the most
// of them that do leave room, until it's out of steps.
fn Mending.keep_more(
  edit self,
  take start: Question,
  keepable: [Alternative],
  share: Int,
) -> Question {
  proved require share >= 0 and not keepable.has(@offer) and @is_solved_by(start)
  claim @is_solved_by(result)

  var best = start, walk = Walk.new(keepable)
  while walk.next() is some(choice) {
    decreases @budget.steps_left

    @budget.spend(1) catch _ { break }
    @budget.spend_on_comparing(keepable.size, best.size) catch _ { break }
    record = count_among(keepable, best)
    larger = walk.branch(choice, at_least: record + 1) else continue

    // If keeping these leaves no room, so would keeping still more.
    if count_among(larger.kept, best) < larger.kept.size {
      found = (@find_keeping(larger.kept, share) catch _ { none }) else continue
      if count_among(keepable, found) > record { best = found }
    }

    walk.follow(larger)
  }

  best
}

// Tries each way to keep this many. None is cut short, so only the whole limit can hide an answer.
fn Mending.find_unasked(edit self, keepable: [Alternative], count: Size) -> Question?
    fails OutOfSteps {
  proved require not keepable.has(@offer)
  claim if succeeds and result is some(found) { @is_solved_by(found) }

  var walk = Walk.new(keepable)
  while walk.next() is some(choice) {
    decreases @budget.steps_left

    @budget.spend(1)
    if choice.kept.size >= count {
      (kept, replaced) = @split(choice.kept)
      found = @fill_imitating(kept, replaced, @budget.steps_left) else continue
      if not @asked.has(found) { return found }
    } else if walk.branch(choice, at_least: count) is some(larger) {
      walk.follow(larger)
    }
  }

  none
}

fn count_among(alternatives: [Alternative], question: Question) -> Size {
  alternatives.count(alternative => question.has(alternative))
}

// Looks for a fair question with the offer and the wanted alternatives, in any order.
fn Mending.find_keeping(edit self, wanted: [Alternative], steps: Int) -> Question?
    fails OutOfSteps {
  proved require steps >= 0 and not wanted.has(@offer)
  claim @budget.steps_left <= old @budget.steps_left
  claim if succeeds and result is some(found) { @is_solved_by(found) }
  claim if succeeds and result is none and wanted.is_empty() {
    not filling.can_fill(@study, [@offer], @question.size + 1)
  }

  (kept, replaced) = @split(wanted)

  // Alternatives like the replaced ones do the least harm to the design's balance. But where space
  // is tight, those like the offer leave the most room for each other.
  @fill_imitating(kept, replaced, steps / 10) catch _ {
    @fill_imitating(kept, List.filled(replaced.size, @offer), steps)
  }
}

// Returns the wanted alternatives followed by the offer, and then those that have to be replaced.
fn Mending.split(self, wanted: [Alternative]) -> (Question, Question) {
  proved require not wanted.has(@offer)
  claim result.0.size + result.1.size == @question.size + 1
  claim result.0.has(@offer) and rules.has_no_repeat(result.0)
  claim rules.are_complete(@study.features, result.0)
    and rules.are_complete(@study.features, result.1)

  kept = @question.filter(alternative => wanted.has(alternative)) + [@offer]
  (kept, @question.filter(alternative => not wanted.has(alternative)))
}

// One search for a new alternative like each ideal, which may take this many of the steps left.
fn Mending.fill_imitating(edit self, kept: Question, ideals: [Alternative], steps: Int) -> Question?
    fails OutOfSteps {
  proved require rules.are_complete(@study.features, kept) and rules.has_no_repeat(kept)
  proved require rules.are_complete(@study.features, ideals) and steps >= 0
  claim @budget.steps_left <= old @budget.steps_left
  claim if succeeds and result is some(found) {
    filling.is_filling(@study, kept, kept.size + ideals.size, found)
  }

  claim if succeeds and result is none {
    not filling.can_fill(@study, kept, kept.size + ideals.size)
  }

  allowance = min(steps, @budget.steps_left)
  var own_budget = Budget.new(allowance)
  found = filling.fill(@study, kept, ideals, @asked, edit @rng, edit own_budget) catch e {
    @budget.spend(allowance)
    fail e
  }

  @budget.spend(allowance - own_budget.steps_left)
  found
}

// Puts the alternatives that were kept back in their places, and the new ones in the gaps.
fn arranged(
  study: ProofOnly<Study>,
  filled: Question,
  question: Question,
  offer: Alternative,
) -> Question {
  proved require rules.has_no_repeat(question)
  proved require filling.is_filling(study, [offer], question.size + 1, filled)
  claim rules.is_fair(study, result) and is_extended(result, question, offer)

  var rest = copy filled, placed = List<Alternative>()
  _ = rest.remove(rest.find(offer) else never)
  for at, alternative in question {
    invariant placed.size == at and rest.size == question.size - at
    invariant rules.has_no_repeat(placed) and rules.has_no_repeat(rest)
    invariant every each in placed { filled.has(each) and each != offer and not rest.has(each) }
    invariant every each in rest {
      filled.has(each) and each != offer and not question[..at].has(each)
    }

    invariant every place, each in placed { each == question[place] or not question.has(each) }

    // There's always a new one for a gap, since the rest can't all have a later place.
    prove rest.has(alternative) or any each in rest { not question.has(each) } by {
      if every each in rest { question[at + 1..].has(each) } {
        pigeonhole(rest, each => each, question[at + 1..])
      }
    }

    next = rest.find(alternative) else rest.find_where(each => not question.has(each)) else never
    placed.push(rest.remove(next))
  }

  proof rules.order_keeps_fairness(study, filled, placed + [offer])
  placed + [offer]
}

// For claims.

// Whether it's fair, and has the offer and as many others as the question that's being mended.
spec fn Mending.is_solved_by(self, found: [Alternative]) -> Bool {
  filling.is_filling(@study, [@offer], @question.size + 1, found)
}

// It has one more alternative and ends with the offer. Any other that it kept is still in its
// place.
pub spec fn is_extended(question: [Alternative], original: [Alternative], offer: [Int]) -> Bool {
  question.size == original.size + 1
    and question[original.size] == offer
    and every at, alternative in original {
      question[at] == alternative or not question[..original.size].has(alternative)
    }
}
