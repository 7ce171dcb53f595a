// Describes many alternatives at once, by a range of levels for each feature.

import ./rules { Alternative }
import ./study { Feature, Order, Setting }

// The levels from `first` to `last`, which are both included.
pub data Span { first: Int, last: Int }

// The alternatives whose level of each feature is in that feature's span.
pub type Region = List<Span>

pub fn whole(features: [Feature]) -> Region {
  proved require study.are_valid_features(features)
  claim is_region_of(features, result)
  claim every other: Alternative {
    if rules.is_complete(features, other) { holds(result, other) }
  }

  features.map(all_levels)
}

pub fn only(alternative: [Int]) -> Region {
  claim holds(result, alternative)
  claim every other: Alternative {
    if holds(result, other) { other == alternative }
  }

  alternative.map(level => Span { first: level, last: level })
}

// The alternatives that this one is at least as good as, on every feature.
pub fn no_better_than(features: [Feature], alternative: [Int]) -> Region {
  proved require rules.is_complete(features, alternative)
  claim every other: Alternative {
    holds(result, other)
      == (rules.is_complete(features, other) and rules.is_as_good(features, alternative, other))
  }

  List.filled_by(features.size, at => span_from(features[at], alternative[at], :worst_first))
}

// The alternatives that are at least as good as this one, on every feature.
pub fn no_worse_than(features: [Feature], alternative: [Int]) -> Region {
  proved require rules.is_complete(features, alternative)
  claim every other: Alternative {
    holds(result, other)
      == (rules.is_complete(features, other) and rules.is_as_good(features, other, alternative))
  }

  List.filled_by(features.size, at => span_from(features[at], alternative[at], :best_first))
}

// The span takes in the earlier levels if the feature has this order, and the later ones if it has
// the opposite.
fn span_from(feature: Feature, level: Int, earlier_if: Order) -> Span {
  if feature.order == :unordered { return Span { first: level, last: level } }
  if feature.order == earlier_if { return Span { first: 0, last: level } }
  Span { first: level, last: feature.levels.size - 1 }
}

// The alternatives that have all of these settings.
pub fn having(features: [Feature], combination: [Setting]) -> Region {
  List.filled_by(features.size, at => {
    setting =
      combination.first_where(each => each.feature == at) else return all_levels(features[at])
    Span { first: setting.level, last: setting.level }
  })
}

fn all_levels(feature: Feature) -> Span { Span { first: 0, last: feature.levels.size - 1 } }

// The region's alternative that's most like the ideal.
pub fn nearest(region: [Span], ideal: [Int]) -> Alternative {
  proved require ideal.size == region.size and every span in region { span.first <= span.last }
  claim holds(region, result)

  List.filled_by(region.size, at => ideal[at].clamp(region[at].first, region[at].last))
}

// Cuts what's left of a region into pieces that don't overlap, at most two for each feature.
pub fn without(features: ProofOnly<List<Feature>>, region: [Span], hole: [Span]) -> List<Region> {
  proved require is_region_of(features, region) and overlaps(region, hole)
  claim every piece in result { is_region_of(features, piece) }
  claim every other: Alternative {
    if holds(region, other) and not holds(hole, other) {
      any piece in result { holds(piece, other) }
    }
  }

  var pieces = List<Region>(), rest = copy region
  for at, gap in hole {
    span = region[at]
    if span.first < gap.first {
      rest[at] = Span { first: span.first, last: gap.first - 1 }
      pieces.push(rest)
    }

    if span.last > gap.last {
      rest[at] = Span { first: gap.last + 1, last: span.last }
      pieces.push(rest)
    }

    rest[at] = Span { first: max(span.first, gap.first), last: min(span.last, gap.last) }
  }

  pieces
}

// For claims.

pub spec fn holds(region: [Span], alternative: [Int]) -> Bool {
  alternative.size == region.size
    and every at, span in region { span.first <= alternative[at] <= span.last }
}

// It holds some alternatives with these features, and nothing else.
pub spec fn is_region_of(features: [Feature], region: [Span]) -> Bool {
  region.size == features.size
    and every at, span in region { 0 <= span.first <= span.last < features[at].levels.size }
}

pub spec fn overlaps(region: [Span], other: [Span]) -> Bool {
  region.size == other.size and every at, span in region {
    max(span.first, other[at].first) <= min(span.last, other[at].last)
  }
}
