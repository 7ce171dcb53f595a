const features: List<Feature> = [
  Feature { name: "price", levels: ["$10", "$20"], order: :best_first },
  Feature { name: "brand", levels: ["A", "B"] },
  Feature { name: "size", levels: ["small", "medium", "large"], order: :worst_first },
]

fn verdict_on(guesses: [(Text, List<F64>)]) -> Text {
  given = guesses.map(((feature, worths)) => Guess { feature, worths })
  _ = worths_of(features, given) catch e { return "{e}" }
  "accepted"
}

test "guesses may come in any order, and other features are worth 0" {
  expect worths_of(features, [
    Guess { feature: "size", worths: [-10.0, 0.5, 10.0] },
    Guess { feature: "price", worths: [0.0, -1.0] },
  ]) == [[0.0, -1.0], [0.0, 0.0], [-10.0, 0.5, 10.0]]
}

test "guesses may tie, but not go against an order" {
  expect verdict_on([("price", [0.0, 0.0]), ("size", [1.0, 1.0, 2.0])]) == "accepted"
  expect verdict_on([("brand", [0.0, each(-1.0, 1.0)])]) == "accepted"
  expect verdict_on([("price", [0.0, 1.0])]) == "the guesses for 'price' go against its order"
  expect verdict_on([("size", [0.0, 2.0, 1.0])]) == "the guesses for 'size' go against its order"
}

test "a guess needs one number in range for each level" {
  expect verdict_on([("price", List.filled(each(0, 1, 3), 0.0))])
    == "'price' needs one guess for each level, and has 2 levels"
  expect verdict_on([("price", [0.0, each(-10.5, 10.5, F64.nan(), -F64.infinity())])])
    == "the guesses for 'price' have to be from -10 to 10"
}

test "a guess has to name a feature exactly, and just once" {
  expect verdict_on([("Price", [0.0, -1.0])]) == "a guess names 'Price', which is no feature"
  expect verdict_on([("price", [0.0, -1.0]), ("brand", [0.0, 0.0]), ("price", [0.0, -1.0])])
    == "two guesses name 'price'"
}

test "chances follow the totals of the worths, however large those are" {
  expect relative_chances([[0.0, 1.0], [3.0, 5.0]], [[0, 0], [1, 1], [0, 1]])
    == [(-3.0).exp(), 1.0, (-1.0).exp()]

  worths: Worths = List.filled(100, [10.0, 9.0])
  expect relative_chances(worths, [List.filled(100, 0), List.filled(100, 1)])
    == [1.0, (-100.0).exp()]
}
