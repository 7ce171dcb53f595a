// Decides which comparisons the answers to some questions can measure. Guesses play no part in it,
// and nothing is rounded.

import ./blind_spots { BlindSpots }
import ./comparisons { Pair }
import ./rules { Question }
import ./study { Feature, Setting }

pub type Coverage {
  // By [feature][level]. Two levels can be compared if they're in the same group. One that's never
  // shown is in none.
  groups: List<List<Int?>>,
  // As many levels as can have their worths estimated, if all the others' are held fixed. Holding
  // those fixed doesn't change the error of any comparison that's measured.
  pub readonly unknowns: List<Setting>,
  pub readonly features: ProofOnly<List<Feature>>,
}
  claim study.is_level_table(@groups, @features)
  claim every setting in @unknowns { study.is_setting_of(@features, setting) }

pub fn Coverage.new(features: [Feature], questions: [Question]) -> Coverage {
  proved require rules.are_well_formed(features, questions)
  claim result.features == features

  // A short survey may leave out thousands of levels, so only those that it shows are examined.
  shown = shown_levels(features, questions)
  candidates = all_but_baselines(shown)
  spots = BlindSpots.of_levels(features, candidates).after(questions)
  groups = List.filled_by(features.size, feature => {
    peers = spots.first_peers(feature, features[feature].levels.size)
    var own = List<Int?>.filled(peers.size, none)
    for level in shown[feature] { own[level] = peers[level] }
    own
  })

  fixed = Set.of(spots.own_levels())
  unknowns = candidates.filter(setting => not fixed.has(setting))
  Coverage { groups, unknowns, features: proof_only(features) }
}

pub fn Coverage.measures(self, pair: Pair) -> Bool {
  proved require comparisons.is_pair_of(@features, pair)

  group = @groups[pair.feature][pair.earlier] else return false
  @groups[pair.feature][pair.later] == group
}

// For each feature, the levels that some alternative has, in order.
pub fn shown_levels(features: [Feature], questions: [Question]) -> List<List<Int>> {
  proved require rules.are_well_formed(features, questions)
  claim are_levels_of(features, result)
  claim every own in result { own.all_distinct(level => level) }

  List.filled_by(features.size, feature => {
    var is_shown = List.filled(features[feature].levels.size, false)
    for question in questions {
      for alternative in question { is_shown[alternative[feature]] = true }
      if not is_shown.has(false) { break }
    }

    List.filled_by(is_shown.size, level => level).filter(level => is_shown[level])
  })
}

// Each feature's first level in the list is its baseline.
pub fn all_but_baselines(levels: [List<Int>]) -> List<Setting> {
  proved require every own in levels {
    every level in own { 0 <= level < 1 << 48 }
  }

  claim every setting in result {
    setting.feature < levels.size and levels[setting.feature].has(setting.level)
  }

  spec has_no_repeat = every own in levels { own.all_distinct(level => level) }
  claim if has_no_repeat { result.all_distinct(setting => setting) }

  var settings = List<Setting>()
  for feature, own in levels {
    for at in 1..own.size {
      invariant every setting in settings {
        setting.feature < feature or (setting.feature == feature and own[..at].has(setting.level))
      }

      settings.push(Setting { feature, level: own[at] })
    }
  }

  settings
}

pub spec fn are_levels_of(features: [Feature], levels: [List<Int>]) -> Bool {
  levels.size == features.size and every at, own in levels {
    every level in own { 0 <= level < features[at].levels.size }
  }
}
