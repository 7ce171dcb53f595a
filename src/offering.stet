// Puts today's offer at the end of every question in a design.

import ./asked { Asked }
import ./design { Design, Version }
import ./filling
import ./mending
import ./offers { BadOffer }
import ./rules { Alternative, Question }
import ./study { Study }

// Why a design can't be given an offer that's properly named. Positions start at 0.
pub type OfferError =
  | negative_search_limit
  | forbidden
  // No question that's one alternative larger than this one could have the offer, and be fair.
  | no_room(version: Int, question: Int)
  // Unlike the two above, this leaves open whether it can be done.
  | gave_up(version: Int, question: Int, search_limit: Int)

OfferError is Shown {
  fn text(self) -> Text {
    match self {
      :negative_search_limit => "'search_limit' has to be at least 0"
      :forbidden => "the offer has a forbidden combination"
      :no_room(version, question) => "question {question} of version {version} has no room for the offer: whichever alternatives "
        + "it had, one would be repeated, forbidden or plainly better than others"
      :gave_up(version, question, limit) =>
        "found no fair way to put the offer in question {question} of version {version} in {limit} "
          + "steps: show fewer alternatives, forbid less, or raise 'search_limit'"
    }
  }
}

pub fn add_offer(original: Design, names: [(Text, Text)], search_limit: Int) -> Design
    fails BadOffer | OfferError {
  claim (fails :negative_search_limit) == (search_limit < 0)
  claim if search_limit >= 0 {
    (fails BadOffer { .. }) == not offers.is_valid_offer(original.study.features, names)
  }

  claim if succeeds { result.study == original.study }
  claim if succeeds and offers.levels_of(original.study.features, names) returns levels {
    result.versions.size == original.versions.size and every at, version in original.versions {
      is_extension(original.study, result.versions[at], version, levels)
    }
  }

  claim if fails OfferError(error)
      and offers.levels_of(original.study.features, names) returns levels {
    search_limit < 0 or any at, version in original.versions {
      is_true_of(error, original.study, version, at, levels)
    }
  }

  if search_limit < 0 { fail OfferError.negative_search_limit }

  offer = offers.levels_of(original.study.features, names)
  var versions = List<Version>()
  for at, version in original.versions {
    invariant design.are_all_fair(original.study, versions) and versions.size == at
    invariant every done in 0..at {
      is_extension(original.study, versions[done], original.versions[done], offer)
    }

    versions.push(extend_version(original.study, version, at, offer, search_limit))
  }

  design.report(original.study, versions)
}

fn extend_version(
  study: Study,
  version: Version,
  number: Size,
  offer: Alternative,
  search_limit: Int,
) -> Version fails OfferError {
  proved require rules.are_fair(study, version) and rules.is_complete(study.features, offer)
  proved require search_limit >= 0
  claim if succeeds {
    rules.are_fair(study, result) and is_extension(study, result, version, offer)
  }

  claim if fails OfferError(error) { is_true_of(error, study, version, number, offer) }

  var extended = Asked.new(version.map(question => question + [offer]))
  for at, question in version {
    if rules.find_fault(study, extended.questions[at]) is none { continue }
    if rules.is_forbidden(study, offer) { fail :forbidden }

    mended = mending.mend(study, question, offer, extended, search_limit, number + at) catch _ {
      fail :gave_up(number, at, search_limit)
    }

    extended.replace(at, mended else fail :no_room(number, at))
  }

  without_needless_repeats(study, extended, version, offer, search_limit, seed: number)
}

// A question may have taken the only replacements that a later one had, or kept alternatives that
// left it no others. One pass is enough, since what's repeated is still asked after it's changed
// here. So a question that finds nothing new never will.
fn without_needless_repeats(
  study: Study,
  take extended: Asked,
  original: Version,
  offer: Alternative,
  search_limit: Int,
  seed: Size,
) -> Version {
  proved require rules.are_fair(study, original) and rules.is_complete(study.features, offer)
  proved require rules.are_fair(study, extended.questions)
    and is_extension(study, extended.questions, original, offer)
  proved require search_limit >= 0
  claim rules.are_fair(study, result) and is_extension(study, result, original, offer)

  for at, question in original {
    mended = extended.questions[at]
    if mended[..question.size] == question or extended.times(mended) == 1 { continue }

    other =
      mending.mend_differently(study, question, offer, mended, extended, search_limit, seed + at)
    extended.replace(at, other else continue)
  }

  extended.questions
}

// For claims.

// Each question has gained the offer, and is otherwise as it was if that's fair.
pub spec fn is_extension(
  study: Study,
  version: [Question],
  original: [Question],
  offer: Alternative,
) -> Bool {
  version.size == original.size and every at, question in original {
    mending.is_extended(version[at], question, offer)
      and (version[at] == question + [offer] or not rules.is_fair(study, question + [offer]))
  }
}

// Whether the error is right about this version, whose position is `number`.
pub spec fn is_true_of(
  error: OfferError,
  study: Study,
  version: [Question],
  number: Int,
  offer: Alternative,
) -> Bool {
  match error {
    :negative_search_limit => false
    :forbidden => version.size > 0 and not rules.is_allowed(study, offer)
    :no_room(named, at) => named == number
      and 0 <= at < version.size
      and rules.is_allowed(study, offer)
      and not filling.can_fill(study, [offer], version[at].size + 1)
    :gave_up(named, at, _) => named == number
      and 0 <= at < version.size
      and rules.is_allowed(study, offer)
      and not rules.is_fair(study, version[at] + [offer])
  }
}
