import random
import ./ranks { blind_spot_count }
import ./samples { possible_study }
import ./tally { Tally }

test "a version is only changed to leave fewer blind spots, and those left are counted exactly" (
  seed: Int,
) {
  var rng = random.new(seed)
  possible = possible_study(edit rng)
  study = possible.study()
  earlier = possible.random_version(rng.between(0, 3), edit rng)

  // A repeated question adds nothing, so there's often room to improve.
  version = possible.random_version(rng.between(1, 3), edit rng)
    + List.filled(rng.below(3), possible.question)
  var draft = Draft.new(study, version, Tally.new(study.features))
  spots = untangle(edit draft, BlindSpots.new(study.features).after(earlier), 1, edit rng)

  left = blind_spot_count(study.features, earlier + draft.questions)
  expect spots.count() == left
  expect draft.questions == version or left < blind_spot_count(study.features, earlier + version)
}
