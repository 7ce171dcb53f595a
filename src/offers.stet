// Finds the alternative that a researcher means by today's offer.

import ./rules { Alternative }
import ./study { Feature }

pub type OfferFault =
  | unknown_feature
  | unknown_level(level: Text)
  | repeated_feature
  | missing_feature

// The first pair that's refused, by the name that it gave, or else the first feature left out.
pub data BadOffer { feature: Text, fault: OfferFault }

BadOffer is Shown {
  fn text(self) -> Text {
    match @fault {
      :unknown_feature => "the offer names '{@feature}', which is no feature"
      :unknown_level(level) => "the offer names '{level}', which is no level of '{@feature}'"
      :repeated_feature => "the offer names '{@feature}' twice"
      :missing_feature => "the offer leaves out '{@feature}'"
    }
  }
}

// The offer is a (feature, level) for each feature, in any order.
pub fn levels_of(features: [Feature], offer: [(Text, Text)]) -> Alternative fails BadOffer {
  proved require study.are_valid_features(features)
  claim succeeds == is_valid_offer(features, offer)
  claim if succeeds { is_named(features, result, offer) }

  for at, (name, level) in offer {
    if find_fault(features, offer[..at], name, level) is some(fault) {
      fail BadOffer { feature: name, fault }
    }
  }

  var levels = List<Int>()
  for feature in features {
    pair = offer.first_where(each => each.0 == feature.name)
      else fail BadOffer { feature: feature.name, fault: :missing_feature }
    levels.push(feature.levels.find(pair.1) else never)
  }

  levels
}

fn find_fault(
  features: [Feature],
  earlier: [(Text, Text)],
  name: Text,
  level: Text,
) -> OfferFault? {
  feature = features.first_where(each => each.name == name) else return :unknown_feature
  if not feature.levels.has(level) { return :unknown_level(level) }
  if earlier.any(pair => pair.0 == name) { return :repeated_feature }
  none
}

// For claims.

// It names each feature once, with one of its levels, and names nothing else.
pub spec fn is_valid_offer(features: [Feature], offer: [(Text, Text)]) -> Bool {
  offer.all_distinct(pair => pair.0)
    and (every feature in features {
      any pair in offer { pair.0 == feature.name }
    })
    and every pair in offer {
      any feature in features { feature.name == pair.0 and feature.levels.has(pair.1) }
    }
}

// Whether the offer names each of this alternative's levels.
pub spec fn is_named(features: [Feature], alternative: [Int], offer: [(Text, Text)]) -> Bool {
  rules.is_complete(features, alternative) and every at, feature in features {
    any pair in offer {
      pair.0 == feature.name and pair.1 == feature.levels[alternative[at]]
    }
  }
}
