// Keeps running counts of levels and pairs, to say quickly what a change does to their balance.
//
// Imbalance is a sum of squared counts. A feature's counts, or those of two features' pairs, always
// have the same total, so their squares add up to the least when they're as even as can be.

import ./study { Feature }

// How much more a level's count matters than a pair's. Much more, and a forbidden pair drives out
// the other pairs that are needed to tell its two features apart.
pub const level_weight = 4

// The levels of all the features are numbered in one run, and `starts` has each feature's first.
// The counts are a symmetric table of those numbers, with the levels' own counts on its diagonal.
pub type Tally { starts: List<Int>, width: Int, counts: List<Int> }

pub fn Tally.new(features: [Feature]) -> Tally {
  var starts = List<Int>(), width = 0
  for feature in features {
    starts.push(width)
    width += feature.levels.size
  }

  Tally { starts, width, counts: List.filled(width * width, 0) }
}

pub fn Tally.add(edit self, alternative: [Int]) {
  for first, first_level in alternative {
    row = (@starts[first] + first_level) * @width
    for second, second_level in alternative { @counts[row + @starts[second] + second_level] += 1 }
  }
}

// Records that an alternative is about to get a different level of one feature, and returns how
// much that raises the imbalance.
pub fn Tally.change(edit self, alternative: [Int], feature: Int, level: Int) -> Int {
  from = @starts[feature] + alternative[feature]
  to = @starts[feature] + level

  var rise = level_weight * @move_count(from * @width + from, to * @width + to)
  for other, other_level in alternative {
    if other == feature { continue }
    partner = @starts[other] + other_level
    rise += @move_count(from * @width + partner, to * @width + partner)
    _ = @move_count(partner * @width + from, partner * @width + to)
  }

  rise
}

fn Tally.move_count(edit self, from: Int, to: Int) -> Int {
  rise = rise_in_squares(@counts[from], @counts[to])
  @counts[from] -= 1
  @counts[to] += 1
  rise
}

// How much the sum of two counts' squares goes up, when one is moved from the first to the second.
pub fn rise_in_squares(from: Int, to: Int) -> Int {
  claim result == (from - 1) * (from - 1) + (to + 1) * (to + 1) - (from * from + to * to)

  2 * (to - from + 1)
}
