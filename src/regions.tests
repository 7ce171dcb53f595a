import random
import ./samples { every_alternative, tiny_inputs, unordered }
import ./study { Study }

fn is_in(region: Region, alternative: Alternative) -> Bool {
  every at, span in region { span.first <= alternative[at] <= span.last }
}

test "each region holds just the alternatives that it's named for" (seed: Int) {
  var rng = random.new(seed)
  (features, forbidden) = tiny_inputs(edit rng)
  tiny = Study.new(features, forbidden)
  all = every_alternative(tiny)
  one = all[rng.below(all.size)]
  for other in all {
    expect is_in(whole(features), other)
    expect is_in(only(one), other) == (other == one)
    expect is_in(no_better_than(features, one), other) == rules.outclasses(features, one, other)
    expect is_in(no_worse_than(features, one), other) == rules.outclasses(features, other, one)
    for combination in tiny.forbidden {
      expect is_in(having(features, combination), other) == rules.contains(other, combination)
    }
  }
}

test "each alternative around a hole ends up in exactly one piece" (seed: Int) {
  var rng = random.new(seed)
  cube = unordered([5, 5, 5])
  shared = List.filled_by(3, _ => rng.below(5))
  region = shared.map(level => Span { first: rng.between(0, level), last: rng.between(level, 4) })
  hole = shared.map(level => Span { first: rng.between(0, level), last: rng.between(level, 4) })
  pieces = without(proof_only(cube.features), region, hole)
  for other in every_alternative(cube) {
    is_left = is_in(region, other) and not is_in(hole, other)
    expect pieces.count(piece => is_in(piece, other)) == if is_left { 1 } else { 0 }
  }
}

test "the nearest alternative only differs from its ideal where it has to" {
  expect nearest([Span { first: 2, last: 4 }; 3], [0, 3, 9]) == [2, 3, 4]
}
