// Puts today's offer in designs as large as a commercial study's.

import choices { Design, Feature, OfferError, Order, Plan, Study }

fn drawn(level_counts: [Size], order: Order, alternatives: Int, effort: Int) -> Design {
  study = Study.new(List.filled_by(level_counts.size, at => {
    Feature { name: "{at}", levels: List.filled_by(level_counts[at], level => "{level}"), order }
  }))

  choices.draw(study, Plan { versions: 300, questions: 12, alternatives, seed: 1, effort })
}

fn with_offer(design: Design, levels: [Int]) -> Design {
  choices.add_offer(design, List.filled_by(levels.size, at => ("{at}", "{levels[at]}")))
}

fn check_time(job: Str, start: MonotonicTime, limit: Duration) {
  taken = Clock.monotonic() - start
  if taken > limit { panic("{job} took {taken}") }
  Console.print("{job}: {taken}")
}

fn check_nothing_replaced() {
  design = drawn([5, 5, 4, 4, 3, 3, 2, 2], :unordered, 4, 200)
  offer: List<Int> = [0, 0, 0, 0, 0, 0, 1, 0]
  start = Clock.monotonic()
  offered = with_offer(design, offer)
  check_time("nothing replaced", start, 1s)

  expected = design.versions.map(version => version.map(question => question + [offer]))
  if offered.versions != expected { panic("a question was changed") }
  if offered.level_counts[0] != [6480, 2880, 2880, 2880, 2880] { panic("the counts are wrong") }
}

// Only the alternatives with the last feature's best level are a trade-off with this offer.
fn check_most_replaced() {
  design = drawn(List.filled(20, 4), :best_first, 4, 0)
  start = Clock.monotonic()
  offered = with_offer(design, List.filled(19, 0) + [1])
  check_time("most replaced", start, 3s)
  if offered.level_counts[19] != [14_400, 3600, 0, 0] { panic("the counts are wrong") }
}

fn check_refused(design: Design, levels: [Int], expected: OfferError) {
  start = Clock.monotonic()
  _ = with_offer(design, levels) catch OfferError(e) {
    if e != expected { panic("{e}") }
    check_time("{e}", start, 20s)
    return
  }

  panic("{levels} was added")
}

fn main() {
  check_nothing_replaced()
  check_most_replaced()
  check_refused(drawn(List.filled(20, 4), :best_first, 4, 0), List.filled(20, 0), :no_room(0, 0))

  // There's only room for four, but showing that means trying millions of sets.
  check_refused(drawn([100, 100], :best_first, 5, 0), [2, 2], :gave_up(0, 0, 20_000_000))
}
