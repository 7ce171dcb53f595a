// Hands out the alternatives that could join a question, each one once. When one can't join, all
// that share its fault are dropped with it, so a study's alternatives needn't be tried one by one.

import random { Rng }
import ./budget { Budget, OutOfSteps }
import ./regions { Region }
import ./rules { Alternative }
import ./study { Feature, Study }

pub type Pool { regions: List<Region>, pub readonly features: ProofOnly<List<Feature>> }
  claim every region in @regions { regions.is_region_of(@features, region) }

// What's asked of the next alternative. It has to be allowed, and able to share a question with all
// those that are chosen.
pub data Vacancy {
  chosen: [Alternative],
  // Whether it also has to stop any of those from being plainly best.
  needs_rival: Bool,
  // What it should be like, as far as that's easy.
  ideal: [Int],
}

pub fn Pool.new(features: [Feature]) -> Pool {
  proved require study.are_valid_features(features)
  claim result.features == features
  claim every other: Alternative {
    if rules.is_complete(features, other) { result.has(other) }
  }

  Pool { regions: [regions.whole(features)], features: proof_only(copy features) }
}

// What it costs to copy the pool.
pub fn Pool.region_count(self) -> Size { @regions.size }

// Removes and returns an alternative that suits the vacancy, or none if the pool has no such one.
pub fn Pool.take_next(
  edit self,
  study: Study,
  vacancy: Vacancy,
  edit rng: Rng,
  edit budget: Budget,
) -> Alternative? fails OutOfSteps {
  proved require @features == study.features and vacancy.ideal.size == study.features.size
  proved require rules.are_complete(study.features, vacancy.chosen)
  claim @features == study.features
  claim budget.is_within(old budget)
  claim if succeeds and result is some(next) {
    rules.may_be_shown(study, next) and not vacancy.chosen.has(next)
  }

  // No other alternative that suits it is lost.
  claim if succeeds {
    every other: Alternative {
      if (old self).has(other) and suits(study, vacancy.chosen, vacancy.needs_rival, other) {
        result is some(next) and (other == next or @has(other))
      }
    }
  }

  while @regions.pop() is some(region) {
    decreases budget.steps_left
    invariant every other: Alternative {
      if (old self).has(other) and suits(study, vacancy.chosen, vacancy.needs_rival, other) {
        @has(other)
      }
    }

    budget.spend(study.features.size)
    budget.spend_on_comparing(1, vacancy.chosen.size)
    next = regions.nearest(region, vacancy.ideal)
    unsuitable = find_unsuitable(study, vacancy, next)

    // Otherwise it would always be the same feature that gives way.
    var pieces = regions.without(@features, region, unsuitable else regions.only(next))
    rng.shuffle(edit pieces)
    @regions.append(pieces)
    if unsuitable is none { return next }
  }

  none
}

// If this alternative doesn't suit the vacancy, returns a region around it in which none does.
fn find_unsuitable(study: Study, vacancy: Vacancy, alternative: Alternative) -> Region? {
  proved require rules.is_complete(study.features, alternative)
  proved require rules.are_complete(study.features, vacancy.chosen)
  claim if result is none {
    rules.is_allowed(study, alternative) and not vacancy.chosen.has(alternative)
  }

  claim if result is some(region) { regions.holds(region, alternative) }
  claim if result is some(region) {
    every other: Alternative {
      not (regions.holds(region, other)
        and suits(study, vacancy.chosen, vacancy.needs_rival, other))
    }
  }

  features = study.features
  is_ordered = rules.is_fully_ordered(features)
  for other in vacancy.chosen {
    if rules.outclasses(features, other, alternative)
        and (is_ordered or (vacancy.needs_rival and is_best(features, other, vacancy.chosen))) {
      return regions.no_better_than(features, other)
    }

    if is_ordered and rules.outclasses(features, alternative, other) {
      return regions.no_worse_than(features, other)
    }
  }

  if study.forbidden.first_where(each => rules.contains(alternative, each)) is some(combination) {
    return regions.having(features, combination)
  }

  if vacancy.chosen.has(alternative) { regions.only(alternative) } else { none }
}

fn is_best(features: [Feature], best: [Int], chosen: [Alternative]) -> Bool {
  proved require best.size == features.size and rules.are_complete(features, chosen)

  chosen.all(other => rules.outclasses(features, best, other))
}

// For claims.

pub spec fn Pool.has(self, alternative: [Int]) -> Bool {
  any region in @regions { regions.holds(region, alternative) }
}

pub spec fn suits(study: Study, chosen: [Alternative], needs_rival: Bool, next: [Int]) -> Bool {
  rules.may_be_shown(study, next)
    and (every other in chosen { rules.are_compatible(study.features, next, other) })
    and (not needs_rival or every best in chosen {
      not rules.is_as_good(study.features, best, next)
        or any other in chosen { not rules.is_as_good(study.features, best, other) }
    })
}
