// Draws a whole design from a study and a plan.

part proofs/drawing

import random { Rng }
import ./blind_spots { BlindSpots }
import ./design { Design, Version }
import ./draft { Draft }
import ./exhaustive
import ./precision { Model }
import ./rules { Question }
import ./safeguard
import ./sampling
import ./shortages
import ./study { Study }
import ./swaps
import ./tally { Tally }
import ./untangling
import ./yardstick { Progress, Yardstick }

// The first turn at finding a fair question. Chance gets this many steps however low the
// `search_limit`, which is plenty for a question that a person could read.
const first_turn_steps = 100_000

pub data Plan {
  versions: Int,
  // In each version.
  questions: Int,
  // In each question.
  alternatives: Int,
  // The same study and plan always give the same design.
  seed: Int,
  // How many swaps to try for each level that's shown. With 0, the questions aren't balanced.
  effort: Int = 200,
  // How many steps random draws and a full search each get, to find a first fair question.
  search_limit: Int = 20_000_000,
}

pub type DrawError =
  | too_small(field: Text, minimum: Int)
  | all_forbidden
  | no_fair_question(alternatives: Int)
  // Unlike the two above, this leaves open whether the study is possible.
  | gave_up(search_limit: Int)

DrawError is Shown {
  fn text(self) -> Text {
    match self {
      :too_small(field, minimum) => "the plan's '{field}' has to be at least {minimum}"
      :all_forbidden => "every possible alternative has a forbidden combination"
      :no_fair_question(alternatives) =>
        "no {alternatives} alternatives make a fair question: show fewer, or allow more levels"
      :gave_up(limit) => "found no fair question in {limit} steps: "
        + "show fewer alternatives, forbid less, or raise 'search_limit'"
    }
  }
}

// What a plan gets whatever its effort.
data Start {
  // A first fair question.
  spare: Question,
  // As it was once that had been found.
  rng: Rng,
  // The versions for an effort of 0.
  unimproved: List<Version>,
}

pub fn draw(study: Study, plan: Plan) -> Design fails DrawError {
  claim if succeeds { result.study == study and has_shape(result.versions, plan) }
  claim (fails :too_small(_, _)) == not is_valid_plan(plan)
  claim if fails :gave_up(_) {
    if plan.alternatives > rules.alternative_count(study.features) {
      exhaustive.has_alternative(study, plan.search_limit) fails
        and sampling.finds_alternative(study, _, chance_limit(plan)) returned false
    } else {
      exhaustive.search(study, plan.alternatives, plan.search_limit) fails
        and sampling.search(study, plan.alternatives, _, chance_limit(plan)) returned none
    }
  }

  claim if fails :all_forbidden { not rules.has_allowed_alternative(study) }
  claim if fails :no_fair_question(_) {
    rules.has_allowed_alternative(study) and not rules.has_fair_question(study, plan.alternatives)
  }

  claim if is_valid_plan(plan) and rules.has_forbidden_feature(study) { fails :all_forbidden }

  claim if succeeds {
    start_of(study, Plan { ..plan, effort: 0 }) returns start
      and if result.versions != start.unimproved {
        plan.effort > 0
          and if is_safeguarded(plan) {
            Model.new(study, []) returns model
              and safeguard.is_precise_enough(model, result.versions, start.unimproved) returns _
              and safeguard.is_precise_enough(model, result.versions, start.unimproved)
          }
      }
  }

  check_plan(plan)

  // `start_of` never reads the effort. Passing 0 makes this the very call that a plan with no
  // effort makes, which is how the proof knows that both get the same unimproved questions.
  start = start_of(study, Plan { ..plan, effort: 0 })
  if plan.effort == 0 { return design.report(study, start.unimproved) }

  model = Model.new(study, []) catch _ { never }
  improved = improved_versions(model, plan, start)

  // No study is known in which the search falls this far behind, but nothing rules it out.
  if is_safeguarded(plan) and not safeguard.is_precise_enough(model, improved, start.unimproved) {
    return design.report(study, start.unimproved)
  }

  design.report(study, improved)
}

// NOTES.md's rule 12 is only for plans of this size.
fn is_safeguarded(plan: Plan) -> Bool { plan.versions >= 10 and plan.questions >= 8 }

fn start_of(study: Study, plan: Plan) -> Start fails DrawError {
  proved require is_valid_plan(plan)
  claim if succeeds { is_start_for(result, study, plan) }

  if shortages.has_no_level_left(study) { fail :all_forbidden }

  var rng = random.new(plan.seed)
  if shortages.has_too_few_alternatives(study, plan.alternatives) {
    if not is_any_allowed(study, plan, edit rng) { fail :all_forbidden }
    fail :no_fair_question(plan.alternatives)
  }

  spare = first_question(study, plan, edit rng)
  Start { spare, rng, unimproved: unimproved_versions(study, plan, spare, rng) }
}

fn unimproved_versions(study: Study, plan: Plan, spare: Question, start: Rng) -> List<Version> {
  proved require is_valid_plan(plan)
    and spare.size == plan.alternatives
    and rules.is_fair(study, spare)
  claim design.are_all_fair(study, result) and has_shape(result, plan)

  var versions = List<Version>(), rng = copy start
  for _ in 0..plan.versions {
    versions.push(shuffled(random_version(study, plan, spare, edit rng), edit rng))
  }

  versions
}

// Each version makes up for what those before it showed too little of, or measured too poorly.
fn improved_versions(model: Model, plan: Plan, start: Start) -> List<Version> {
  proved require is_valid_plan(plan) and is_start_for(start, model.study, plan)
  claim design.are_all_fair(model.study, result) and has_shape(result, plan)

  study = model.study
  var done = Progress { versions: [], spots: BlindSpots.new(study.features) }
  var earlier = Tally.new(study.features), rng = copy start.rng
  var yardstick = Yardstick.new(model, start.unimproved)
  for _ in 0..plan.versions {
    invariant earlier.features == study.features and done.spots.features == study.features

    // This is why the report needn't check the questions again.
    invariant design.are_all_fair(study, done.versions)
    invariant every version in done.versions {
      design.has_size(version, plan.questions, plan.alternatives)
    }

    var draft = Draft.new(study, random_version(study, plan, start.spare, edit rng), earlier)
    swaps.balance(edit draft, plan.effort, edit rng)
    var draft_spots = untangling.untangle(edit draft, done.spots, plan.effort, edit rng)
    yardstick.enforce(edit draft, edit draft_spots, done, edit rng)
    (version, overall) = draft.finish()
    prove design.has_size(version, plan.questions, plan.alternatives)
    done.versions.push(shuffled(version, edit rng))
    done.spots = draft_spots
    earlier = overall
  }

  done.versions
}

fn check_plan(plan: Plan) fails DrawError {
  if plan.versions < 1 { fail :too_small("versions", 1) }
  if plan.questions < 1 { fail :too_small("questions", 1) }
  if plan.alternatives < 2 { fail :too_small("alternatives", 2) }
  if plan.effort < 0 { fail :too_small("effort", 0) }
  if plan.search_limit < 0 { fail :too_small("search_limit", 0) }
}

fn first_question(study: Study, plan: Plan, edit rng: Rng) -> Question fails DrawError {
  proved require is_valid_plan(plan)
  claim if succeeds {
    result.size == plan.alternatives and rules.is_fair(study, result)
  }

  claim never fails :too_small(_, _)
  claim if fails :gave_up(_) {
    exhaustive.search(study, plan.alternatives, plan.search_limit) fails
      and sampling.search(study, plan.alternatives, _, chance_limit(plan)) returned none
  }

  claim if fails :all_forbidden { not rules.has_allowed_alternative(study) }
  claim if fails :no_fair_question(_) {
    rules.has_allowed_alternative(study) and not rules.has_fair_question(study, plan.alternatives)
  }

  // Chance can't show that a study is impossible, and the full search can get lost in one that
  // isn't. So they take turns, with more steps each time.
  var steps = first_turn_steps
  loop {
    decreases plan.search_limit - steps
    invariant first_turn_steps <= steps <= chance_limit(plan)

    if sampling.search(study, plan.alternatives, edit rng, steps) is some(question) {
      return question
    }

    finding = exhaustive.search(study, plan.alternatives, min(steps, plan.search_limit)) catch _ {
      steps = next_turn(steps, plan.search_limit)
      continue
    }

    match finding {
      :found(question) => return question
      :all_forbidden => fail :all_forbidden
      :no_fair_question => fail :no_fair_question(plan.alternatives)
    }
  }
}

// The two searches take turns here too, but one allowed alternative is all that they need.
fn is_any_allowed(study: Study, plan: Plan, edit rng: Rng) -> Bool fails DrawError {
  proved require is_valid_plan(plan)
  claim if succeeds { result == rules.has_allowed_alternative(study) }
  claim if fails {
    fails :gave_up(_)
      and exhaustive.has_alternative(study, plan.search_limit) fails
      and sampling.finds_alternative(study, _, chance_limit(plan)) returned false
  }

  var steps = first_turn_steps
  loop {
    decreases plan.search_limit - steps
    invariant first_turn_steps <= steps <= chance_limit(plan)

    if sampling.finds_alternative(study, edit rng, steps) { return true }

    return exhaustive.has_alternative(study, min(steps, plan.search_limit)) catch _ {
      steps = next_turn(steps, plan.search_limit)
      continue
    }
  }
}

// How many steps the next turn gets. Gives up if this one had the whole limit.
fn next_turn(steps: Int, search_limit: Int) -> Int fails DrawError {
  proved require steps >= first_turn_steps

  if steps >= search_limit { fail :gave_up(search_limit) }

  // The turn before the last is kept short, so that little of the work is done twice.
  if steps <= search_limit / 100 { steps * 10 } else { search_limit }
}

// Where fair questions are so rare that a draw misses, the spare one stands in.
fn random_version(study: Study, plan: Plan, spare: Question, edit rng: Rng) -> Version {
  proved require is_valid_plan(plan)
    and spare.size == plan.alternatives
    and rules.is_fair(study, spare)
  claim design.has_size(result, plan.questions, plan.alternatives)
  claim rules.are_fair(study, result)

  var version = List<Question>()
  for _ in 0..plan.questions {
    version.push(sampling.random_question(study, plan.alternatives, edit rng) else spare)
  }

  version
}

// People favor some positions, so no level should tend to come first.
fn shuffled(take version: Version, edit rng: Rng) -> Version {
  claim result.size == old version.size
  claim every size: Int {
    if (old version).all(question => question.size == size) {
      every question in result { question.size == size }
    }
  }

  claim every study: Study {
    if rules.are_fair(study, old version) { rules.are_fair(study, result) }
  }

  for edit question in version { shuffle_question(edit question, edit rng) }
  rng.shuffle(edit version)
  version
}

fn shuffle_question(edit question: Question, edit rng: Rng) {
  claim question.size == old question.size
  claim every study: Study {
    if rules.is_fair(study, old question) { rules.is_fair(study, question) }
  }

  rng.shuffle(edit question)
}

pub spec fn is_valid_plan(plan: Plan) -> Bool {
  plan.versions >= 1
    and plan.questions >= 1
    and plan.alternatives >= 2
    and plan.effort >= 0
    and plan.search_limit >= 0
}

pub spec fn chance_limit(plan: Plan) -> Int { max(plan.search_limit, first_turn_steps) }

pub spec fn has_shape(versions: [Version], plan: Plan) -> Bool {
  versions.size == plan.versions
    and every version in versions { design.has_size(version, plan.questions, plan.alternatives) }
}

spec fn is_start_for(start: Start, study: Study, plan: Plan) -> Bool {
  start.spare.size == plan.alternatives
    and rules.is_fair(study, start.spare)
    and design.are_all_fair(study, start.unimproved)
    and has_shape(start.unimproved, plan)
}
