// Puts today's offer at the end of every question in a design.

import ./design { Design, UnfairQuestion }
import ./offers { BadOffer }

pub fn add_offer(original: Design, names: [(Text, Text)]) -> Design
    fails BadOffer | UnfairQuestion {
  offer = offers.levels_of(original.study.features, names)
  versions = original.versions.map(version => version.map(question => question + [offer]))
  Design.review(original.study, versions)
}
