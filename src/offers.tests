import random
import ./samples { possible_study }

const features: List<Feature> = [
  Feature { name: "brand", levels: ["A", "B", "C"] },
  Feature { name: "color", levels: ["red", "blue"] },
]

fn refusal(offer: [(Text, Text)]) -> Text {
  _ = levels_of(features, offer) catch e { return "{e}" }
  "accepted"
}

test "an offer's pairs may come in any order" (seed: Int) {
  var rng = random.new(seed)
  listed = possible_study(edit rng).features
  levels = listed.map(feature => rng.below(feature.levels.size))
  var offer = List.filled_by(listed.size, at => (listed[at].name, listed[at].levels[levels[at]]))
  rng.shuffle(edit offer)
  expect levels_of(listed, offer) == levels
}

test "the first faulty pair is reported, ahead of any feature that's left out" {
  expect refusal([("brand", "D"), ("color", "red")])
    == "the offer names 'D', which is no level of 'brand'"
  expect refusal([("size", "big"), ("brand", "D")]) == "the offer names 'size', which is no feature"
  expect refusal([("color", "red"), ("color", "red"), ("brand", "D")])
    == "the offer names 'color' twice"
  expect refusal([("color", "red"), ("brand", "A"), ("color", "blue")])
    == "the offer names 'color' twice"
  expect refusal([("color", "red"), ("color", "A")])
    == "the offer names 'A', which is no level of 'color'"
}

test "the study's first feature that's left out is reported" {
  expect refusal([("brand", "C")]) == "the offer leaves out 'color'"
  expect refusal([]) == "the offer leaves out 'brand'"
}
