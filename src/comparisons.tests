import random
import ./samples { tiny_inputs, unordered }

fn names_in(study: Study) -> List<Text> {
  pairs_of(study).map(pair => "{name_of(study.features, pair)}")
}

test "comparisons are listed by feature, then earlier level, then later level" {
  expect names_in(unordered([3, 1, 2]))
    == ["a '0' and '1'", "a '0' and '2'", "a '1' and '2'", "c '0' and '1'"]
}

test "a level is only left out if it's forbidden by itself" {
  expect names_in(unordered([3], [[("a", "0")]])) == ["a '1' and '2'"]
  expect names_in(unordered([3], [[("a", "1"), ("a", "1")]])) == ["a '0' and '2'"]
  expect names_in(unordered([2, 1], [[("a", "0"), ("b", "0")]])) == ["a '0' and '1'"]
}

test "any study's comparisons are in order, and none is listed twice" (seed: Int) {
  var rng = random.new(seed)
  (features, forbidden) = tiny_inputs(edit rng)
  pairs = pairs_of(Study.new(features, forbidden))
  for at in 1..pairs.size { expect pairs[at - 1] < pairs[at] }
}
