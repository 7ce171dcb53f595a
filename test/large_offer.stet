// Puts today's offer in designs as large as a commercial study's.

import choices { Design, OfferError, Plan, Study }
import ./support { check_time, eight_features, large_plan, numbered_features, with_offer }

// Unimproved questions, in which every feature has an order.
fn ordered_design(level_counts: [Size], alternatives: Int) -> Design {
  study = Study.new(numbered_features(level_counts, :best_first))
  choices.draw(study, Plan { ..large_plan, alternatives, effort: 0 })
}

fn check_nothing_replaced() {
  design = choices.draw(Study.new(eight_features()), large_plan)
  offer: List<Int> = [0, 0, 0, 0, 0, 0, 1, 0]
  start = Clock.monotonic()
  offered = with_offer(design, offer)
  check_time("nothing replaced", start, 1s)

  expected = design.versions.map(version => version.map(question => question + [offer]))
  if offered.versions != expected { panic("a question was changed") }
  if offered.level_counts[0] != [6480, 2880, 2880, 2880, 2880] { panic("the counts are wrong") }
}

// Only the alternatives with the last feature's best level are a trade-off with this offer.
fn check_most_replaced() {
  design = ordered_design(List.filled(20, 4), 4)
  start = Clock.monotonic()
  offered = with_offer(design, List.filled(19, 0) + [1])
  check_time("most replaced", start, 3s)
  if offered.level_counts[19] != [14_400, 3600, 0, 0] { panic("the counts are wrong") }
}

fn check_refused(design: Design, levels: [Int], expected: OfferError) {
  start = Clock.monotonic()
  _ = with_offer(design, levels) catch OfferError(e) {
    if e != expected { panic("{e}") }
    check_time("{e}", start, 20s)
    return
  }

  panic("{levels} was added")
}

fn main() {
  check_nothing_replaced()
  check_most_replaced()
  check_refused(ordered_design(List.filled(20, 4), 4), List.filled(20, 0), :no_room(0, 0))

  // There's only room for four, but showing that means trying millions of sets.
  check_refused(ordered_design([100, 100], 5), [2, 2], :gave_up(0, 0, 20_000_000))
}
