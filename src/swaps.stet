// Improves a version by random swaps.

import random { Rng }
import ./draft { Cell, Draft }
import ./rules
import ./sampling
import ./study { Study }

// Tries `effort` swaps for each cell. A swap is kept if the questions stay fair and the balance is
// no worse, since a change that makes no difference often opens the way to one that does.
pub fn balance(study: Study, edit draft: Draft, effort: Int, edit rng: Rng) {
  cell_count = draft.questions.sum(question => question.size) * study.features.size
  for _ in 0..effort {
    for _ in 0..cell_count {
      try_swap(study, edit draft, edit rng)
      if draft.rise <= 0 and is_still_fair(study, draft) { draft.keep() } else { draft.undo() }
    }
  }
}

fn is_still_fair(study: Study, draft: Draft) -> Bool {
  draft.changes.all(((cell, _)) => rules.find_fault(study, draft.questions[cell.question]) is none)
}

// Makes one random change, which the caller has to keep or undo.
fn try_swap(study: Study, edit draft: Draft, edit rng: Rng) {
  feature = rng.below(study.features.size)
  cell = random_cell(draft, feature, edit rng)
  match rng.below(100) {
    0 => redraw(study, edit draft, cell.question, edit rng)
    1..=24 => {
      draft.set(cell, rng.below(study.features[feature].levels.size))
      mend(study, edit draft, cell, edit rng)
    }
    25..=49 => {
      neighbor = Cell { ..cell, alternative: rng.below(draft.questions[cell.question].size) }
      exchange(study, edit draft, cell, neighbor, edit rng)
    }
    else => exchange(study, edit draft, cell, random_cell(draft, feature, edit rng), edit rng)
  }
}

fn random_cell(draft: Draft, feature: Int, edit rng: Rng) -> Cell {
  question = rng.below(draft.questions.size)
  Cell { question, alternative: rng.below(draft.questions[question].size), feature }
}

fn exchange(study: Study, edit draft: Draft, first: Cell, second: Cell, edit rng: Rng) {
  first_level = draft.level_at(first)
  draft.set(first, draft.level_at(second))
  draft.set(second, first_level)
  mend(study, edit draft, first, edit rng)
  mend(study, edit draft, second, edit rng)
}

// Forbidden combinations can tie features together, so that none can change alone. So if a cell's
// new level completes one, this tries changing the other features in it.
fn mend(study: Study, edit draft: Draft, changed: Cell, edit rng: Rng) {
  for _ in study.features {
    broken = study.forbidden.first_where(
      each => rules.contains(draft.alternative_at(changed), each)
    ) else return
    others = broken.filter(setting => setting.feature != changed.feature)
    other = rng.choice(others) else return
    level = rng.below(study.features[other.feature].levels.size)
    draft.set(Cell { ..changed, feature: other.feature }, level)
  }
}

// In a cramped study, no small change leads from one fair question to another.
fn redraw(study: Study, edit draft: Draft, question: Int, edit rng: Rng) {
  fresh = sampling.random_question(study, draft.questions[question].size, edit rng) else return
  for alternative, levels in fresh {
    for feature, level in levels { draft.set(Cell { question, alternative, feature }, level) }
  }
}
