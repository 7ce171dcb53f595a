// Walks through the ways to keep some of a list of alternatives, deciding on one at a time. The
// caller says which ways are worth following.

import ./rules { Alternative }

// The alternatives that are kept, of the first few in the list.
pub type Choice { pub readonly kept: List<Alternative>, decided: Size }

pub type Walk { pub readonly alternatives: [Alternative], pending: List<Choice> }
  claim every choice in @pending { @has(choice) }

// It starts with nothing decided.
pub fn Walk.new(alternatives: [Alternative]) -> Walk {
  claim result.alternatives == alternatives

  Walk { alternatives, pending: [Choice { kept: [], decided: 0 }] }
}

pub fn Walk.next(edit self) -> Choice? {
  claim if result is some(choice) { @has(choice) }

  @pending.pop()
}

// Decides on one more alternative. The choice that leaves it out is saved for later, and the one
// that keeps it is returned. If that couldn't lead to keeping `at_least` so many, there's neither.
pub fn Walk.branch(edit self, choice: Choice, at_least: Int) -> Choice? {
  proved require @has(choice)
  claim if result is some(larger) { @has(larger) }

  undecided = @alternatives.size - choice.decided
  if undecided == 0 or choice.kept.size + undecided < at_least { return none }

  @pending.push(Choice { kept: choice.kept, decided: choice.decided + 1 })
  Choice { kept: choice.kept + [@alternatives[choice.decided]], decided: choice.decided + 1 }
}

// Makes this choice the next one.
pub fn Walk.follow(edit self, take choice: Choice) {
  proved require @has(choice)

  @pending.push(choice)
}

// For claims.

pub spec fn Walk.has(self, choice: Choice) -> Bool {
  choice.decided <= @alternatives.size
    and every alternative in choice.kept { @alternatives.has(alternative) }
}
