import random
import ./precision
import ./samples { unordered }
import ./tally { Tally }

// Returns what becomes of a first version, which is held to this unimproved one.
fn enforced(study: Study, version: Version, unimproved: Version) -> Version {
  model = Model.new(study, [])
  standard: List<Version> = [unimproved]
  var yardstick = Yardstick.new(model, standard), rng = random.new(1)
  var draft = Draft.new(study, version, Tally.new(study.features))
  done = Progress { versions: [], spots: BlindSpots.new(study.features) }
  var draft_spots = done.spots.after(version)
  yardstick.enforce(edit draft, edit draft_spots, done, edit rng)
  expect draft_spots.count() == done.spots.after(draft.questions).count()
  draft.questions
}

fn errors_of(study: Study, version: Version) -> List<F64?> {
  Model.new(study, []).errors([version], 1)
}

const both_differ: Version = [[[0, 0, 0], [1, 1, 0]], [[0, 1, 0], [1, 0, 0]]]
const one_differs: Version = [[[0, 0, 0], [0, 1, 0]], [[0, 0, 0], [1, 0, 0]]]

test "a version is only changed if it's less precise than the unimproved one" {
  study = unordered([2, 2, 1])
  expect enforced(study, both_differ, one_differs) == both_differ
  expect enforced(study, one_differs, one_differs) == one_differs
  expect errors_of(study, enforced(study, one_differs, both_differ))
    == errors_of(study, both_differ)
}

test "a level that's forbidden by itself doesn't count as something left to measure" {
  study = unordered([2, 2, 2], [[("c", "1")]])
  expect errors_of(study, enforced(study, one_differs, both_differ))
    == errors_of(study, both_differ)
}

test "a version is made to measure what the unimproved one does" {
  study = unordered([2, 2, 1])
  tied: Version = [[[0, 0, 0], [1, 1, 0]], [[0, 0, 0], [1, 1, 0]]]
  expect errors_of(study, enforced(study, tied, one_differs)).all(error => error is not none)
}

test "a version isn't held to one that's only more precise because it measures less" {
  study = unordered([2, 2, 1])
  first_only: Version = [[[0, 0, 0], [1, 0, 0]], [[0, 1, 0], [1, 1, 0]]]
  expect enforced(study, one_differs, first_only) == one_differs
}

test "a confound that can't be avoided doesn't excuse the other comparisons" {
  study = unordered([2, 2, 2], [[("a", "0"), ("b", "1")], [("a", "1"), ("b", "0")]])
  seldom: Version = [[[0, 0, 0], [1, 1, 0]], [[0, 0, 1], [1, 1, 1]], [[0, 0, 0], [0, 0, 1]]]
  often: Version = [[[0, 0, 0], [1, 1, 1]], [[0, 0, 1], [1, 1, 0]], [[0, 0, 0], [0, 0, 1]]]
  expect precision.largest(errors_of(study, seldom)) == 2.0
  expect precision.largest(errors_of(study, enforced(study, seldom, often))) < 1.2
}
