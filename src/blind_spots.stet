// Tracks what the answers to some questions could never reveal.
//
// Suppose that each level has a worth, and that people choose by an alternative's total. A choice
// then only depends on the differences between the totals in its question. A blind spot is a way to
// change the worths that changes none of those differences: a vector in their null space.

import ./rules { Question }
import ./study { Feature, Setting }

// The arithmetic is modulo this prime, so nothing is rounded and no number grows. That can't hide a
// blind spot, and could only invent one if a determinant were a multiple of the prime.
const prime = (1 << 61) - 1

type Residue = Int where 0 <= it < prime

// A change to each level's worth, indexed by [feature][level].
type Shift = List<List<Residue>>

pub type BlindSpots {
  // Every blind spot is a mix of these.
  shifts: List<Shift>,
  // For each shift, a level that it changes by exactly 1, and that none of the others changes.
  anchors: ProofOnly<List<Setting>>,
  pub readonly features: ProofOnly<List<Feature>>,
}
  claim every shift in @shifts { study.is_level_table(shift, @features) }
  claim @anchors.size == @shifts.size
  claim every anchor in @anchors { study.is_setting_of(@features, anchor) }
  claim every at, shift in @shifts {
    every owner, anchor in @anchors { shift[anchor.feature][anchor.level] == Int(at == owner) }
  }

// With no questions, nothing is known.
pub fn BlindSpots.new(features: [Feature]) -> BlindSpots {
  claim result.features == features

  BlindSpots.with_baselines(features, List.filled(features.size, 0))
}

// Worths are measured from one level of each feature, its baseline, since adding the same amount to
// all of a feature's levels means nothing.
pub fn BlindSpots.with_baselines(features: [Feature], baselines: [Int]) -> BlindSpots {
  proved require baselines.size == features.size
  claim result.features == features

  var settings = List<Setting>()
  for at, feature in features {
    invariant settings.all_distinct(setting => setting)

    for level in 0..feature.levels.size {
      invariant every setting in settings { (setting.feature, setting.level) < (at, level) }

      if level != baselines[at] { settings.push(Setting { feature: at, level }) }
    }
  }

  BlindSpots.of_levels(features, settings)
}

// Only these levels' worths are unknown.
pub fn BlindSpots.of_levels(features: [Feature], settings: [Setting]) -> BlindSpots {
  proved require every setting in settings { study.is_setting_of(features, setting) }
  proved require settings.all_distinct(setting => setting)
  claim result.features == features

  no_change: Shift = features.map(feature => List<Residue>.filled(feature.levels.size, 0))
  var shifts = List<Shift>()
  for setting in settings {
    var shift = copy no_change
    shift[setting.feature][setting.level] = 1
    shifts.push(shift)
  }

  BlindSpots { shifts, anchors: proof_only(settings), features: proof_only(features) }
}

// How many independent blind spots there are.
pub fn BlindSpots.count(self) -> Int { @shifts.size }

// The blind spots that are left once these questions have been asked too.
pub fn BlindSpots.after(self, questions: [Question]) -> BlindSpots {
  proved require rules.are_well_formed(@features, questions)
  claim result.features == @features

  var left = copy self
  for question in questions {
    if left.shifts.is_empty() { break }
    for other in question[1..] { left.compare(question[0], other) }
  }

  left
}

// Whether asking this question would leave fewer.
pub fn BlindSpots.is_reduced_by(self, question: Question) -> Bool {
  proved require question.size > 0 and rules.are_complete(@features, question)

  @shifts.any(shift => question[1..].any(other => gap(shift, question[0], other) != 0))
}

// One step of Gaussian elimination.
fn BlindSpots.compare(edit self, first: [Int], second: [Int]) {
  proved require rules.is_complete(@features, first) and rules.is_complete(@features, second)

  at = @shifts.find_where(shift => gap(shift, first, second) != 0) else return
  revealed = @shifts.swap_remove(at)
  @anchors = proof_only(@anchors.with_item_at(at, @anchors[@shifts.size])[..@shifts.size])
  scale = inverse(gap(revealed, first, second))

  // Each of the rest loses enough of it to close its own gap, which leaves every anchor as it is.
  for edit shift in @shifts {
    own_gap = gap(shift, first, second)
    if own_gap != 0 { take_away(edit shift, revealed, multiply(own_gap, scale)) }
  }
}

// For each of a feature's levels, the first one that the answers can compare it with, which may be
// itself. Two levels can be compared if every blind spot changes both by the same amount.
pub fn BlindSpots.first_peers(self, feature: Int, level_count: Size) -> List<Int> {
  proved require 0 <= feature < @features.size and level_count == @features[feature].levels.size
  claim result.size == level_count

  var firsts = Map<List<Residue>, Int>()
  List.filled_by(level_count, level => {
    firsts.get_or_insert(@shifts.map(shift => shift[feature][level]), level)
  })
}

// For each independent blind spot, the levels whose worths it changes.
pub fn BlindSpots.levels(self) -> List<List<Setting>> {
  claim every settings in result {
    every setting in settings { study.is_setting_of(@features, setting) }
  }

  @shifts.map(shift => {
    var settings = List<Setting>()
    for feature, changes in shift {
      for level, change in changes {
        if change != 0 { settings.push(Setting { feature, level }) }
      }
    }

    settings
  })
}

// For each independent blind spot, the first level that no other one changes. If these levels'
// worths were known, no blind spot would be left.
pub fn BlindSpots.own_levels(self) -> List<Setting> {
  claim never panics

  if @shifts.is_empty() { return [] }

  changers = @changer_counts()
  var own = List<Setting>()
  for at, shift in @shifts {
    own.push(first_own_level(shift, changers, proof_only(@anchors[at])))
  }

  own
}

// By [feature][level], how many shifts change the level.
fn BlindSpots.changer_counts(self) -> List<List<Int>> {
  proved require @shifts.size > 0
  claim study.is_level_table(result, @features)
  claim every anchor in @anchors { result[anchor.feature][anchor.level] == 1 }

  shape = @shifts[0]
  List.filled_by(shape.size, feature => {
    List.filled_by(shape[feature].size, level => @shifts.count(shift => shift[feature][level] != 0))
  })
}

// `changers` says how many shifts change each level. The anchor shows that there's one to be found.
fn first_own_level(shift: Shift, changers: [List<Int>], anchor: ProofOnly<Setting>) -> Setting {
  proved require changers.size == shift.size
    and every at, changes in shift { changers[at].size == changes.size }
  proved require anchor.feature < shift.size and anchor.level < shift[anchor.feature].size
  proved require shift[anchor.feature][anchor.level] == 1
    and changers[anchor.feature][anchor.level] == 1

  for feature, changes in shift {
    invariant feature <= anchor.feature

    for level, change in changes {
      if change != 0 and changers[feature][level] == 1 { return Setting { feature, level } }
    }
  }

  never
}

// Subtracts a multiple of another shift.
fn take_away(edit shift: Shift, other: Shift, multiple: Residue) {
  proved require shift.size == other.size
    and every at, changes in other { shift[at].size == changes.size }
  claim shift.size == other.size and every at, changes in other { shift[at].size == changes.size }
  claim every feature, changes in other {
    every level, change in changes {
      if change == 0 { shift[feature][level] == (old shift)[feature][level] }
    }
  }

  for feature, changes in other {
    for level, change in changes {
      if change == 0 { continue }
      edit own = shift[feature][level]
      own = subtract(own, multiply(change, multiple))
    }
  }
}

// How much a shift changes the difference between two alternatives' totals.
fn gap(shift: Shift, first: [Int], second: [Int]) -> Residue {
  proved require first.size == shift.size and second.size == shift.size
  proved require every at, changes in shift {
    0 <= first[at] < changes.size and 0 <= second[at] < changes.size
  }

  var total: Residue = 0
  for feature, changes in shift {
    total = subtract(total, subtract(changes[second[feature]], changes[first[feature]]))
  }

  total
}

fn subtract(a: Residue, b: Residue) -> Residue {
  if a >= b { a - b } else { a - b + prime }
}

fn multiply(a: Residue, b: Residue) -> Residue { Int(i128(a) * i128(b) % prime) }

// What a number other than 0 has to be multiplied by to make 1. In Euclid's algorithm, each
// remainder is the number times its factor, and the remainders get down to 1 because the modulus is
// prime.
fn inverse(number: Residue) -> Residue {
  var earlier = prime, remainder: Int = number
  var earlier_factor: Residue = 0, factor: Residue = 1
  while remainder > 1 {
    decreases remainder

    quotient = earlier / remainder
    (earlier, remainder) = (remainder, earlier % remainder)
    (earlier_factor, factor) = (factor, subtract(earlier_factor, multiply(quotient, factor)))
  }

  factor
}
