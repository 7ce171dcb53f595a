// What a researcher supplies: features, their levels and orders, and forbidden combinations.

// Says whether everyone would rank a feature's levels in the order that they're listed.
pub type Order = unordered | best_first | worst_first

pub data Feature { name: Text, levels: List<Text>, order: Order = :unordered }

// One level of one feature, by their positions in the study.
pub data Setting { feature: Size, level: Size }

pub Setting is Ordered

pub type Study {
  pub readonly features: List<Feature>,
  // No alternative may have all the settings of one of these.
  pub readonly forbidden: List<List<Setting>>,
}

pub type StudyError =
  | no_features
  | repeated_feature(feature: Text)
  | no_levels(feature: Text)
  | repeated_level(feature: Text, level: Text)
  | unknown_feature(feature: Text)
  | unknown_level(feature: Text, level: Text)
  | empty_combination
  | two_levels_in_combination(feature: Text)

StudyError is Shown {
  fn text(self) -> Text {
    match self {
      :no_features => "a study needs at least one feature"
      :repeated_feature(feature) => "two features are named '{feature}'"
      :no_levels(feature) => "'{feature}' has no levels"
      :repeated_level(feature, level) => "'{feature}' has the level '{level}' twice"
      :unknown_feature(feature) => "a forbidden combination names '{feature}', which is no feature"
      :unknown_level(feature, level) =>
        "a forbidden combination names '{level}', which is no level of '{feature}'"
      :empty_combination => "a forbidden combination is empty"
      :two_levels_in_combination(feature) =>
        "a forbidden combination has two levels of '{feature}': write one combination for each"
    }
  }
}

// Each forbidden combination is a list of (feature, level) names, of any length.
pub fn Study.new(features: [Feature], forbidden: [List<(Text, Text)>] = []) -> Study
    fails StudyError {
  // The study has just the features and the forbidden combinations that it was given.
  claim if succeeds {
    result.features == features and result.forbidden.size == forbidden.size
  }

  claim if succeeds {
    every at, names in forbidden { is_named(features, result.forbidden[at], names) }
  }

  check_features(features)
  var combinations = List<List<Setting>>()
  for names in forbidden { combinations.push(find_combination(features, names)) }

  Study { features, forbidden: combinations }
}

// The names of an alternative's levels, in the order of the features.
pub fn Study.level_names(self, alternative: [Int]) -> List<Text> {
  require alternative.size == @features.size

  List.filled_by(alternative.size, at => @features[at].levels[alternative[at]])
}

// Names have to be unique, or a forbidden combination could miss the level that was meant.
fn check_features(features: [Feature]) fails StudyError {
  if features.is_empty() { fail :no_features }
  if first_repeat(features.map(feature => feature.name)) is some(name) {
    fail :repeated_feature(name)
  }

  for feature in features {
    if feature.levels.is_empty() { fail :no_levels(feature.name) }
    if first_repeat(feature.levels) is some(level) { fail :repeated_level(feature.name, level) }
  }
}

fn first_repeat(names: [Text]) -> Text? {
  var seen = Set<Text>()
  for name in names {
    if seen.has(name) { return name }
    seen.add(name)
  }

  none
}

fn find_combination(features: [Feature], names: [(Text, Text)]) -> List<Setting> fails StudyError {
  claim if succeeds { is_named(features, result, names) }

  if names.is_empty() { fail :empty_combination }

  var settings = List<Setting>()
  for (feature_name, level_name) in names {
    feature = features.find_where(each => each.name == feature_name)
      else fail :unknown_feature(feature_name)
    level =
      features[feature].levels.find(level_name) else fail :unknown_level(feature_name, level_name)

    // No alternative has two levels of a feature, so this would silently forbid nothing.
    if settings.any(other => other.feature == feature and other.level != level) {
      fail :two_levels_in_combination(feature_name)
    }

    settings.push(Setting { feature, level })
  }

  settings
}

// Whether these are the settings that the names refer to.
spec fn is_named(features: [Feature], settings: [Setting], names: [(Text, Text)]) -> Bool {
  settings.size == names.size and every at, setting in settings {
    features.get(setting.feature) is some(feature)
      and feature.name == names[at].0
      and feature.levels.get(setting.level) == names[at].1
  }
}
