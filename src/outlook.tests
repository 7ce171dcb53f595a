import ./bars { early_bars }
import ./cases { ab, ac, bc, brands }

// Whether a question of one version may be replaced, in a search that has got from the original to
// these versions.
fn accepts(
  original: [Version],
  versions: [Version],
  at: Size,
  removed: Question,
  added: Question,
) -> Bool {
  model = Model.new(brands(3, original).study, [])
  var outlook =
    Outlook.new(model, versions, [[0, 1, 2]], model.pairs, 2.0, 4) else panic("it has a forecast")
  revisions = versions.map(version => Revision.new(model.study, version))
  for turn in 0..=at {
    outlook.turn_to(turn, model, revisions, early_bars(model, original))
  }

  outlook.try_replacing(model.worths, [removed], [added])
}

test "the score is near the largest variance, and nearer with more focus" {
  expect score_of([3.0, 4.0], 1) == 5.0
  expect 4.0 < score_of([4.0, 4.0, 1.0], 8) < 4.02
  expect score_of([4.0, 3.9], 4) < score_of([4.0, 4.0], 4)
}

test "a change that sharpens the whole design is only taken where fewer respondents lose nothing" {
  versions: List<Version> = [[ab], [ab], [ab, bc]]
  expect not accepts(versions, versions, 0, ab, ac)
  expect not accepts(versions, versions, 1, ab, ac)
  expect accepts(versions, versions, 2, ab, ac)
  expect not accepts(versions, versions, 2, bc, ab)
}

test "that goes for a later number of respondents too" {
  // The first version is no worse for the change, but the first two together would be.
  original: List<Version> = [[], [ab], [ab, ab, bc]]
  versions: List<Version> = [[ab], [], [ab, ab, bc]]
  expect not accepts(original, versions, 0, ab, ac)
  expect accepts([[], [], original[2]], versions, 0, ab, ac)
}

test "a tie with the bar is allowed" {
  versions: List<Version> = [[ab, bc], [ab, bc, bc]]
  expect accepts(versions, versions, 0, bc, ac)
}

test "the whole design gives way to get a lost comparison back" {
  versions: List<Version> = [[ac], [ab, bc]]
  expect accepts([[ab], [ab, bc]], versions, 0, ac, ab)
  expect not accepts([[], [ab, bc]], versions, 0, ac, ab)
}
