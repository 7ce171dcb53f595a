// Keeps running counts of levels and pairs, to say quickly what a change does to their balance.
//
// Imbalance is a sum of squared counts. A feature's counts, or those of two features' pairs, always
// have the same total, so their squares add up to the least when they're as even as can be.

import ./checked
import ./rules
import ./study { Feature }

// How much more a level's count matters than a pair's. Much more, and a forbidden pair drives out
// the other pairs that are needed to tell its two features apart.
pub const level_weight = 4

// The levels of all the features are numbered in one run, and `starts` has each feature's first.
// The counts are a symmetric table of those numbers, with the levels' own counts on its diagonal.
pub type Tally {
  starts: List<Int>,
  width: Int,
  counts: List<Int>,
  pub readonly features: ProofOnly<List<Feature>>,
}
  claim @starts.size == @features.size and @counts.size == @width * @width
  claim every at, start in @starts { 0 <= start and start + @features[at].levels.size <= @width }

pub fn Tally.new(features: [Feature]) -> Tally {
  claim result.features == features

  var starts = List<Int>(), width = 0
  for feature in features {
    starts.push(width)
    width = checked.add(width, feature.levels.size)
  }

  counts = List.filled(checked.multiply(width, width), 0)
  Tally { starts, width, counts, features: proof_only(features) }
}

pub fn Tally.add(edit self, alternative: [Int]) {
  proved require rules.is_complete(@features, alternative)

  for first, first_level in alternative {
    row = @starts[first] + first_level
    for second, second_level in alternative {
      checked.increment(edit @counts[@position(row, @starts[second] + second_level)])
    }
  }
}

// Records that an alternative is about to get a different level of one feature, and returns how
// much that raises the imbalance.
pub fn Tally.change(edit self, alternative: [Int], feature: Int, level: Int) -> Int {
  proved require rules.is_complete(@features, alternative)
  proved require 0 <= feature < @features.size and 0 <= level < @features[feature].levels.size

  from = @starts[feature] + alternative[feature]
  to = @starts[feature] + level

  var rise = checked.multiply(level_weight, @move_count(@position(from, from), @position(to, to)))
  for other, other_level in alternative {
    if other == feature { continue }
    partner = @starts[other] + other_level
    rise = checked.add(rise, @move_count(@position(from, partner), @position(to, partner)))
    _ = @move_count(@position(partner, from), @position(partner, to))
  }

  rise
}

fn Tally.position(self, row: Int, column: Int) -> Int {
  proved require 0 <= row < @width and 0 <= column < @width
  claim 0 <= result < @counts.size

  row * @width + column
}

fn Tally.move_count(edit self, from: Int, to: Int) -> Int {
  proved require 0 <= from < @counts.size and 0 <= to < @counts.size

  rise = rise_in_squares(@counts[from], @counts[to])
  checked.decrement(edit @counts[from])
  checked.increment(edit @counts[to])
  rise
}

// How much the sum of two counts' squares goes up, when one is moved from the first to the second.
pub fn rise_in_squares(from: Int, to: Int) -> Int {
  claim result == (from - 1) * (from - 1) + (to + 1) * (to + 1) - (from * from + to * to)

  checked.multiply(2, checked.add(checked.subtract(to, from), 1))
}
