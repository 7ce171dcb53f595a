// What a researcher supplies: features, their levels and orders, and forbidden combinations.

// Says whether everyone would rank a feature's levels in the order that they're listed. A feature
// with just one level counts as having an order, whatever it says here.
pub type Order = unordered | best_first | worst_first

pub data Feature { name: Text, levels: List<Text>, order: Order = :unordered }

// One level of one feature, by their positions in the study.
pub data Setting { feature: Size, level: Size }

pub Setting is Ordered

pub type Study {
  pub readonly features: List<Feature>,
  // No alternative may have all the settings of one of these.
  pub readonly forbidden: List<List<Setting>>,
}
  claim are_valid_features(@features)
  claim every combination in @forbidden {
    every setting in combination { is_setting_of(@features, setting) }
  }

pub type StudyError =
  | no_features
  | repeated_feature(feature: Text)
  | no_levels(feature: Text)
  | repeated_level(feature: Text, level: Text)
  | unknown_feature(feature: Text)
  | unknown_level(feature: Text, level: Text)
  | empty_combination
  | two_levels_in_combination(feature: Text)

StudyError is Shown {
  fn text(self) -> Text {
    match self {
      :no_features => "a study needs at least one feature"
      :repeated_feature(feature) => "two features are named '{feature}'"
      :no_levels(feature) => "'{feature}' has no levels"
      :repeated_level(feature, level) => "'{feature}' has the level '{level}' twice"
      :unknown_feature(feature) => "a forbidden combination names '{feature}', which is no feature"
      :unknown_level(feature, level) =>
        "a forbidden combination names '{level}', which is no level of '{feature}'"
      :empty_combination => "a forbidden combination is empty"
      :two_levels_in_combination(feature) =>
        "a forbidden combination has two levels of '{feature}': write one combination for each"
    }
  }
}

// Each forbidden combination is a list of (feature, level) names, of any length.
pub fn Study.new(features: [Feature], forbidden: [List<(Text, Text)>] = []) -> Study
    fails StudyError {
  // Every good study is accepted, and no other is.
  claim succeeds
    == (are_valid_features(features)
      and every names in forbidden { is_valid_combination(features, names) })

  // The study has just the features and the forbidden combinations that it was given.
  claim if succeeds {
    result.features == features and result.forbidden.size == forbidden.size
  }

  claim if succeeds {
    every at, names in forbidden { is_named(features, result.forbidden[at], names) }
  }

  check_features(features)
  var combinations = List<List<Setting>>()
  for names in forbidden { combinations.push(find_combination(features, names)) }

  Study { features, forbidden: combinations }
}

// The names of an alternative's levels, in the order of the features.
pub fn Study.level_names(self, alternative: [Int]) -> List<Text> {
  require alternative.size == @features.size
  claim result.size == alternative.size
  claim every at, level in alternative { @features[at].levels.get(level) == result[at] }

  List.filled_by(alternative.size, at => {
    @features[at].levels.get(alternative[at]) else panic("the alternative is from this study")
  })
}

// Names have to be unique, or a forbidden combination could miss the level that was meant.
fn check_features(features: [Feature]) fails StudyError {
  claim succeeds == are_valid_features(features)

  if features.is_empty() { fail :no_features }
  if first_repeat(features.map(feature => feature.name)) is some(name) {
    fail :repeated_feature(name)
  }

  for feature in features {
    if feature.levels.is_empty() { fail :no_levels(feature.name) }
    if first_repeat(feature.levels) is some(level) { fail :repeated_level(feature.name, level) }
  }
}

fn first_repeat(names: [Text]) -> Text? {
  claim (result is none) == names.all_distinct(name => name)

  var seen = Set<Text>()
  for at, name in names {
    invariant every each_name: Text { seen.has(each_name) == names[..at].has(each_name) }

    if seen.has(name) { return name }
    seen.add(name)
  }

  none
}

fn find_combination(features: [Feature], names: [(Text, Text)]) -> List<Setting> fails StudyError {
  proved require are_valid_features(features)
  claim succeeds == is_valid_combination(features, names)
  claim if succeeds { is_named(features, result, names) }

  if names.is_empty() { fail :empty_combination }

  var settings = List<Setting>()
  for (feature_name, level_name) in names {
    feature = features.find_where(each => each.name == feature_name)
      else fail :unknown_feature(feature_name)
    level =
      features[feature].levels.find(level_name) else fail :unknown_level(feature_name, level_name)

    // No alternative has two levels of a feature, so this would silently forbid nothing.
    if settings.any(other => other.feature == feature and other.level != level) {
      fail :two_levels_in_combination(feature_name)
    }

    settings.push(Setting { feature, level })
  }

  settings
}

// What makes a study good, for claims.

pub spec fn are_valid_features(features: [Feature]) -> Bool {
  features.size > 0
    and features.all_distinct(feature => feature.name)
    and every feature in features {
      feature.levels.size > 0 and feature.levels.all_distinct(level => level)
    }
}

// It names some levels that exist, and no two of them belong to one feature.
spec fn is_valid_combination(features: [Feature], names: [(Text, Text)]) -> Bool {
  names.size > 0 and every name in names {
    (any feature in features { feature.name == name.0 and feature.levels.has(name.1) })
      and every other in names { other.0 != name.0 or other.1 == name.1 }
  }
}

pub spec fn is_setting_of(features: [Feature], setting: Setting) -> Bool {
  setting.feature < features.size and setting.level < features[setting.feature].levels.size
}

// Whether these are the settings that the names refer to.
spec fn is_named(features: [Feature], settings: [Setting], names: [(Text, Text)]) -> Bool {
  settings.size == names.size and every at, setting in settings {
    features.get(setting.feature) is some(feature)
      and feature.name == names[at].0
      and feature.levels.get(setting.level) == names[at].1
  }
}

// Whether there's an entry for each level of each feature.
pub spec fn is_level_table<T: Exact>(entries: [List<T>], features: [Feature]) -> Bool {
  entries.size == features.size
    and every at, feature in features { entries[at].size == feature.levels.size }
}
