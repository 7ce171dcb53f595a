fn rent() -> Feature {
  Feature { name: "rent", levels: ["low", "high"], order: :best_first }
}

fn area() -> Feature {
  Feature { name: "area", levels: ["harbor", "hill", "center"] }
}

test "a forbidden combination is found by its names, in any order" {
  study = Study.new([rent(), area()], [[("area", "center"), ("rent", "low")]])
  expect study.forbidden == [[Setting { feature: 1, level: 2 }, Setting { feature: 0, level: 0 }]]
}

test "an alternative's levels have names" {
  expect Study.new([rent(), area()]).level_names([1, 2]) == ["high", "center"]
}

test "features that are missing or ambiguous are refused" {
  expect Study.new([]) fails :no_features
  expect Study.new([rent(), area(), rent()]) fails :repeated_feature("rent")
  expect Study.new([Feature { name: "pets", levels: [] }]) fails :no_levels("pets")
  expect Study.new([Feature { name: "pets", levels: ["no", "yes", "no"] }]) fails :repeated_level(
    "pets",
    "no",
  )
}

test "a forbidden combination that can't be what was meant is refused" {
  features = [rent(), area()]
  expect Study.new(features, [[]]) fails :empty_combination
  expect Study.new(features, [[("Rent", "low")]]) fails :unknown_feature("Rent")
  expect Study.new(features, [[("rent", "hill")]]) fails :unknown_level("rent", "hill")
  expect Study.new(features, [
    [("area", "hill"), ("rent", "low"), ("area", "harbor")],
  ]) fails :two_levels_in_combination("area")
}

test "a feature with one level, and a setting that's named twice, are accepted" {
  expect Study.new([Feature { name: "lease", levels: ["a year"] }]) succeeds
  expect Study.new([rent()], [[("rent", "low"), ("rent", "low")]]) succeeds
}

test "an error says which name is at fault" {
  expect "{StudyError.unknown_level("rent", "hill")}"
    == "a forbidden combination names 'hill', which is no level of 'rent'"
}
