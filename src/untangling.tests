import random
import ./ranks { blind_spot_count }
import ./samples { possible_study, unordered }
import ./tally { Tally }

test "a version is only changed to leave fewer blind spots, and those left are counted exactly" (
  seed: Int,
) {
  var rng = random.new(seed)
  possible = possible_study(edit rng)
  study = possible.study()
  earlier = possible.random_version(rng.between(0, 3), edit rng)

  // A repeated question adds nothing, so there's often room to improve.
  version = possible.random_version(rng.between(1, 3), edit rng)
    + List.filled(rng.below(3), possible.question)
  var draft = Draft.new(study, version, Tally.new(study.features))
  spots = untangle(edit draft, BlindSpots.new(study.features).after(earlier), 1, edit rng)

  left = blind_spot_count(study.features, earlier + draft.questions)
  expect spots.count() == left
  expect draft.questions == version or left < blind_spot_count(study.features, earlier + version)
}

test "of the swaps that help, the one that costs the least balance is made" {
  // The third level is never shown, and is best put in place of the first, which is shown most.
  study = unordered([3, 2])
  version: Version = [[[0, 0], [1, 1]], [[0, 1], [1, 0]], [[0, 0], [0, 1]]]
  var rng = random.new(each(0..20))
  var draft = Draft.new(study, version, Tally.new(study.features))
  spots = BlindSpots.new(study.features)
  better = cheapest_improvement(edit draft, spots, spots.after(version), 1000, edit rng)
    else panic("no swap helps")
  expect better[..2] == version[..2] and better[2].map(levels => levels[0]).sorted() == [0, 2]
}
