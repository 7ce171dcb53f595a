import ./cases { ab, ac, bc, brands, even, extreme_guesses, lopsided_design, milder }
import ./design { Design }
import ./guesses { Guess }

fn miss_of(original: Design, versions: [Version], given: [Guess] = []) -> Int? {
  model = Model.new(original.study, given)
  last_miss(early_bars(model, original.versions), model, versions)
}

test "each number's bar has the comparisons that it measures, and their largest error" {
  design = brands(3, [[], [bc], [ab], [ac]])
  model = Model.new(design.study, [])
  bars = early_bars(model, design.versions)
  expect bars.map(bar => bar.pairs(model)) == [[], [model.pairs[2]], model.pairs]
  expect bars.map(bar => bar.largest) == [0.0, 2.0, (8.0).sqrt()]
}

test "a tie meets the bar, and a new comparison's error doesn't count" {
  design = brands(3, [[ab, ab], [bc]])
  expect miss_of(design, design.versions) is none
  expect miss_of(design, [[ab, ab, ac], []]) is none
}

test "a lost comparison or a larger error is a miss, though later versions make up for it" {
  design = brands(3, [[ab], [ab], [bc]])
  expect miss_of(design, [[bc], [ab, ab], []]) == 1
  expect miss_of(design, [[ab], [bc], [ac]]) == 2
  expect miss_of(design, [[bc], [ab], [ac]]) == 2
}

test "errors that are too extreme set no bar, and never meet one" {
  given = extreme_guesses()
  design = lopsided_design([[milder]])
  expect miss_of(design, [even, [milder, milder]], given) is none
  expect miss_of(design, design.versions, given) == 1
}

test "another design is judged on just the bar's comparisons, and has to measure them all" {
  bar = Bar.new([1.0, none, 3.0])
  expect bar.largest_of([2.0, 9.0, 1.0]) == 2.0
  expect bar.largest_of([none, 1.0, 1.0]) is none
}
