// Names the effects that the answers to some questions couldn't tell apart.

import ./blind_spots { BlindSpots }
import ./rules { Question }
import ./study { Feature, Setting }

// What a level is worth, against another level of its feature.
pub data Effect { feature: Text, level: Text, baseline: Text }

pub type Confound =
  // The level never differs between a question's alternatives, perhaps because it's never shown.
  | unmeasured(Effect)
  // None of these can be measured by itself, since others among them could explain the same
  // answers.
  | entangled(List<Effect>)

Effect is Shown {
  fn text(self) -> Text { "{@feature} '{@level}' (against '{@baseline}')" }
}

Confound is Shown {
  fn text(self) -> Text {
    match self {
      :unmeasured(effect) => "no question measures {effect}"
      :entangled(effects) =>
        "none of these can be measured by itself: {effects.map(each => "{each}").join(", ")}"
    }
  }
}

// Returns the confounds in the order of the study's features and levels.
pub fn find_confounds(features: [Feature], questions: [Question]) -> List<Confound> {
  proved require study.are_valid_features(features) and rules.are_well_formed(features, questions)

  first_look = BlindSpots.new(features).after(questions)
  if first_look.count() == 0 { return [] }

  baselines =
    List.filled_by(features.size, at => best_baseline(features, at, first_look, questions))
  spots = BlindSpots.with_baselines(features, baselines).after(questions)
  merge_overlapping(spots.levels()).map(group => {
    effects = group.map(setting => effect_of(features, baselines, setting))
    if effects is [effect] { Confound.unmeasured(effect) } else { Confound.entangled(effects) }
  })
}

// If the baseline were itself the level in trouble, all the other levels would take the blame. So
// it's the first one that the most levels can be compared with, and if possible one that's
// measured.
fn best_baseline(
  features: [Feature],
  feature: Int,
  spots: BlindSpots,
  questions: [Question],
) -> Int {
  proved require 0 <= feature < features.size and features[feature].levels.size > 0
  proved require spots.features == features and rules.are_well_formed(features, questions)
  claim 0 <= result < features[feature].levels.size

  levels = List.filled_by(features[feature].levels.size, level => level)
  first_peers = spots.first_peers(feature, levels.size)
  best = levels.find_min_by(level => {
    peers = first_peers.count(first => first == first_peers[level])
    (-peers, not questions.any(question => varies_in(question, feature, level)))
  })

  best else never
}

fn varies_in(question: Question, feature: Int, level: Int) -> Bool {
  proved require every alternative in question { 0 <= feature < alternative.size }

  0 < question.count(alternative => alternative[feature] == level) < question.size
}

// Joins the lists that share a setting, directly or through other lists, and sorts the result.
fn merge_overlapping(lists: [List<Setting>]) -> List<List<Setting>> {
  claim every group in result {
    every setting in group { is_listed(lists, setting) }
  }

  var groups = List<Set<Setting>>()
  for settings in lists {
    invariant every group in groups {
      every setting in group { is_listed(lists, setting) }
    }

    var merged = Set.of(settings)
    for at in reverse 0..groups.size {
      invariant at <= groups.size
      invariant every group in groups {
        every setting in group { is_listed(lists, setting) }
      }

      invariant every setting in merged { is_listed(lists, setting) }

      if groups[at].has_any(merged) { merged.add_all(groups.swap_remove(at)) }
    }

    groups.push(merged)
  }

  groups.map(group => group.keys().sorted()).sorted()
}

fn effect_of(features: [Feature], baselines: [Int], setting: Setting) -> Effect {
  proved require study.is_setting_of(features, setting) and rules.is_complete(features, baselines)

  feature = features[setting.feature]
  Effect {
    feature: feature.name,
    level: feature.levels[setting.level],
    baseline: feature.levels[baselines[setting.feature]],
  }
}

spec fn is_listed(lists: [List<Setting>], setting: Setting) -> Bool {
  any list in lists { list.has(setting) }
}
