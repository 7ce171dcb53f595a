// Limits the work that's spent on looking for a fair question.

// Each new alternative is compared with all those before it, so in a very large question that's
// most of the work. Comparing two is quick, and a step covers this many.
const comparisons_per_step = 8

pub type Budget { pub readonly steps_left: Int }

pub data OutOfSteps {}

pub fn Budget.new(steps: Int) -> Budget {
  claim result.steps_left == steps

  Budget { steps_left: steps }
}

pub fn Budget.spend(edit self, steps: Int) fails OutOfSteps {
  require steps >= 0
  claim fails == (steps > old @steps_left)
  claim @steps_left == if succeeds { old @steps_left - steps } else { old @steps_left }

  if steps > @steps_left { fail OutOfSteps {} }
  @steps_left -= steps
}

// Pays for comparing each of some alternatives with each of some others.
pub fn Budget.spend_on_comparing(edit self, count: Size, other_count: Size) fails OutOfSteps {
  claim @steps_left <= old @steps_left
  claim if succeeds { @steps_left >= 0 }

  comparisons = count.checked_mul(other_count) else fail OutOfSteps {}
  @spend(comparisons / comparisons_per_step)
}

// Whether this could be what's left of the earlier budget.
pub spec fn Budget.is_within(self, earlier: Budget) -> Bool {
  min(0, earlier.steps_left) <= @steps_left <= earlier.steps_left
}
