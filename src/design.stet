// Questionnaires that have passed the rules, with a report on them.

import ./counts { LevelCounts, PairCounts }
import ./effects { Confound }
import ./rules { Alternative, Fault, Question }
import ./study { Study }

// The questions that one respondent is asked, in order.
pub type Version = List<Question>

pub type Design {
  pub readonly study: Study,
  pub readonly versions: List<Version>,
  // How many alternatives, in all the versions, have a level: `level_counts[feature][level]`.
  pub readonly level_counts: LevelCounts,
  // How many have both of two levels: `pair_counts[first][second][first_level][second_level]`.
  pub readonly pair_counts: PairCounts,
  // The effects that the answers to all the versions together couldn't measure or tell apart.
  pub readonly confounds: List<Confound>,
}
  // Every question keeps the rules.
  claim are_all_fair(@study, @versions)
  // The counts match the questions exactly.
  claim counts.are_level_counts(@level_counts, @study.features, all_alternatives(@versions))
  claim counts.are_pair_counts(@pair_counts, @study.features, all_alternatives(@versions))

// The first question that breaks a rule, by its position.
pub data UnfairQuestion { version: Int, question: Int, fault: Fault }

UnfairQuestion is Shown {
  fn text(self) -> Text { "in question {@question} of version {@version}, {@fault}" }
}

// Checks and reports on any questions, such as those of one version, or some that were edited.
pub fn Design.review(study: Study, take versions: List<Version>) -> Design fails UnfairQuestion {
  claim terminates
  claim never panics

  // Questions are refused only if one of them breaks a rule, and are never changed.
  claim succeeds == are_all_fair(study, old versions)
  claim if succeeds { result.study == study and result.versions == old versions }

  check_questions(study, versions)
  report(study, versions)
}

// Reports on questions that are already known to be fair.
pub fn report(study: Study, take versions: List<Version>) -> Design {
  proved require are_all_fair(study, versions)
  claim result.study == study and result.versions == old versions

  questions = versions.flat_map(version => version)
  shown = questions.flat_map(question => question)
  Design {
    study,
    versions,
    level_counts: counts.count_levels(study.features, shown),
    pair_counts: counts.count_pairs(study.features, shown),
    confounds: effects.find_confounds(study.features, questions),
  }
}

fn check_questions(study: Study, versions: [Version]) fails UnfairQuestion {
  claim succeeds == are_all_fair(study, versions)

  for version, questions in versions {
    for question, alternatives in questions {
      if rules.find_fault(study, alternatives) is some(fault) {
        fail UnfairQuestion { version, question, fault }
      }
    }
  }
}

pub spec fn has_size(version: [Question], question_count: Int, question_size: Int) -> Bool {
  version.size == question_count and every question in version { question.size == question_size }
}

pub spec fn are_all_fair(study: Study, versions: [Version]) -> Bool {
  every version in versions { rules.are_fair(study, version) }
}

spec fn all_alternatives(versions: [Version]) -> [Alternative] {
  versions.flat_map(version => version).flat_map(question => question)
}
