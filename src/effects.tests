import random
import ./drawing { Plan }
import ./ranks { differences, rank_of, settings_of }
import ./samples { possible_study, unordered }

fn report(level_counts: [Int], questions: [Question]) -> List<Text> {
  find_confounds(unordered(level_counts).features, questions).map(confound => "{confound}")
}

test "nothing is named when every effect can be measured" {
  expect report([2, 2], [[[0, 0], [1, 1]], [[0, 1], [1, 0]]]).is_empty()
}

test "two features that always change together can't be told apart" {
  expect report([2, 2, 2], [[[0, 0, 0], [1, 1, 0]], [[0, 0, 1], [1, 1, 0]]])
    == ["none of these can be measured by itself: a '1' (against '0'), b '1' (against '0')"]
}

test "a feature that only differs between questions isn't measured, however balanced it is" {
  expect report([2, 2], [[[0, 0], [1, 0]], [[0, 1], [1, 1]]])
    == ["no question measures b '1' (against '0')"]
}

test "a first level that's never shown is the one that's named" {
  expect report([3], [[[1], [2]]]) == ["no question measures a '0' (against '1')"]
  expect report([3, 2], [[[1, 0], [2, 1]]]) == [
    "no question measures a '0' (against '1')",
    "none of these can be measured by itself: a '2' (against '1'), b '1' (against '0')",
  ]
}

test "two first levels that only come together are the ones that are named" {
  expect report([3, 3], [[[0, 0], [1, 1], [1, 2], [2, 1]]])
    == ["none of these can be measured by itself: a '0' (against '1'), b '0' (against '1')"]
}

test "three effects can be entangled though no two of them are" {
  expect report([2, 2, 2], [[[0, 0, 0], [1, 0, 1], [0, 1, 1]]]) == [
    "none of these can be measured by itself: "
      + "a '1' (against '0'), b '1' (against '0'), c '1' (against '0')",
  ]
}

test "separate confounds are named separately" {
  expect report([2, 2, 2, 2], [[[0, 0, 0, 0], [1, 0, 1, 0], [1, 1, 1, 1]]]) == [
    "none of these can be measured by itself: a '1' (against '0'), c '1' (against '0')",
    "none of these can be measured by itself: b '1' (against '0'), d '1' (against '0')",
  ]
}

test "with no questions, nothing is measured, and a feature with one level has no effect" {
  expect report([1, 2], []) == ["no question measures b '1' (against '0')"]
}

// The rest compares the report with exact ranks.

// Two levels can be compared if asking about them directly would add nothing new.
fn is_measured(features: [Feature], questions: [Question], feature: Int, levels: [Int]) -> Bool {
  direct: Question = levels.map(level => {
    List.filled_by(features.size, at => if at == feature { level } else { 0 })
  })

  columns = settings_of(features)
  rank_of(differences(questions, columns)) == rank_of(differences(questions + [direct], columns))
}

fn setting_named(features: [Feature], feature_name: Str, level_name: Str) -> Setting {
  feature = features.find_where(each => each.name == feature_name) else panic("no such feature")
  Setting { feature, level: features[feature].levels.find(level_name) else panic("no such level") }
}

fn effects_in(confound: Confound) -> List<Effect> {
  match confound {
    :unmeasured(effect) => [effect]
    :entangled(effects) => effects
  }
}

fn random_case(seed: Int) -> (List<Feature>, List<Question>) {
  var rng = random.new(seed)
  level_counts = List.filled_by(rng.between(1, 4), _ => rng.between(1, 3))
  questions = List.filled_by(rng.between(0, 5), _ => {
    List.filled_by(rng.between(2, 3), _ => level_counts.map(count => rng.below(count)))
  })

  (unordered(level_counts).features, questions)
}

fn check_names(features: [Feature], questions: [Question], confounds: [Confound]) {
  named = confounds.flat_map(effects_in)
  for at, feature in features {
    own = named.filter(effect => effect.feature == feature.name)
    baseline = setting_named(features, feature.name, own.first()?.baseline else "0").level
    expect own.all(effect => effect.baseline == feature.levels[baseline])
    for level, name in feature.levels {
      expect own.count(effect => effect.level == name)
        == Int(not is_measured(features, questions, at, [level, baseline]))
    }
  }
}

fn check_groups(features: [Feature], questions: [Question], confounds: [Confound]) {
  groups = confounds.map(confound => {
    effects_in(confound).map(effect => setting_named(features, effect.feature, effect.level))
  })

  // No group has anything to do with the others.
  separately = groups.sum(group => rank_of(differences(questions, group)))
  expect separately == rank_of(differences(questions, groups.flat_map(group => group)))

  // And no group could be split in two that have nothing to do with each other.
  for at, group in groups {
    whole = rank_of(differences(questions, group))
    expect (whole == 0) == (confounds[at] is :unmeasured(_))
    for mask in 1..1 << (group.size - 1) {
      var inside = List<Setting>(), outside = List<Setting>()
      for bit, setting in group {
        if ((mask >> bit) & 1) == 1 { inside.push(setting) } else { outside.push(setting) }
      }

      expect rank_of(differences(questions, inside)) + rank_of(differences(questions, outside))
        > whole
    }
  }
}

test "an effect is named exactly when it can't be measured" (seed: Int) {
  (features, questions) = random_case(seed)
  check_names(features, questions, find_confounds(features, questions))
}

// Goes by the words alone, as a researcher would. Words that it doesn't know count as false.
fn is_true(features: [Feature], questions: [Question], warning: Str) -> Bool {
  if warning.strip_prefix("no question measures ") is some(effect) {
    (setting, _) = read_effect(features, effect)
    return rank_of(differences(questions, [setting])) == 0
  }

  effects = warning.strip_prefix("none of these can be measured by itself: ") else return false
  effects.split(',').all(effect => {
    (setting, baseline) = read_effect(features, effect)
    not is_measured(features, questions, setting.feature, [setting.level, baseline.level])
  })
}

// Returns the level and the baseline in words such as "a '1' (against '0')".
fn read_effect(features: [Feature], words: Str) -> (Setting, Setting) {
  [feature, level, " (against ", baseline, ")"] = words.split('\'').list() else panic("no effect")
  (
    setting_named(features, feature.trim(), level),
    setting_named(features, feature.trim(), baseline),
  )
}

test "every warning is true, as it's worded" (seed: Int) {
  (features, questions) = random_case(seed)
  for confound in find_confounds(features, questions) {
    warning = "{confound}"
    expect is_true(features, questions, warning)
  }
}

test "effects are named against a level that the most others can be compared with" (seed: Int) {
  var rng = random.new(seed)
  level_counts = [rng.between(2, 6), 2]
  questions = List.filled_by(rng.between(0, 5), _ => {
    List.filled_by(2, _ => level_counts.map(count => rng.below(count)))
  })

  features = unordered(level_counts).features
  levels = List.filled_by(level_counts[0], level => level)
  peers =
    levels.map(level => levels.count(other => is_measured(features, questions, 0, [level, other])))
  named = find_confounds(features, questions).flat_map(effects_in)
  expect named.count(effect => effect.feature == "a") == levels.size - (peers.max() else 0)
}

test "effects are grouped exactly when they stand in for each other" (seed: Int) {
  (features, questions) = random_case(seed)
  check_groups(features, questions, find_confounds(features, questions))
}

test "a drawn design of up to eight features names just the effects that it can't measure" (
  seed: Int,
) {
  var rng = random.new(seed)
  possible = possible_study(edit rng)
  plan = Plan {
    versions: rng.between(1, 3),
    questions: rng.between(1, 4),
    alternatives: possible.question.size,
    seed,
    effort: rng.below(2),
  }

  design = drawing.draw(possible.study(), plan)
  check_names(possible.features, design.versions.flat_map(version => version), design.confounds)
}

// Each comparison differs in just a few features, so the confounds form several chains.
test "effects are grouped exactly, among up to nine features" (seed: Int) {
  var rng = random.new(seed)
  level_counts = List.filled_by(rng.between(5, 9), _ => rng.between(2, 3))
  questions = List.filled_by(rng.between(2, 5), _ => {
    first = level_counts.map(count => rng.below(count))
    var second = copy first
    for _ in 0..rng.between(2, 3) {
      feature = rng.below(level_counts.size)
      second[feature] = rng.below(level_counts[feature])
    }

    List.filled_by(2, at => if at == 0 { first } else { second })
  })

  features = unordered(level_counts).features
  confounds = find_confounds(features, questions)
  check_names(features, questions, confounds)
  check_groups(features, questions, confounds)
}
