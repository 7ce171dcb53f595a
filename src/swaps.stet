// Improves a version by random swaps.

import random { Rng }
import ./draft { Cell, Cost, Draft }
import ./rules
import ./sampling

// Tries `effort` swaps for each cell. A swap is kept if the questions stay fair and the version is
// no worse, since a change that makes no difference often opens the way to one that does.
pub fn balance(edit draft: Draft, effort: Int, edit rng: Rng) {
  proved require draft.is_settled()
  claim draft.is_settled()

  for _ in 0..effort {
    for _ in 0..draft.cell_count() {
      try_swap(edit draft, edit rng)
      if draft.cost_within(Cost {}) is not none { draft.keep() } else { draft.undo() }
    }
  }
}

// Makes one random change, which the caller has to keep or undo.
pub fn try_swap(edit draft: Draft, edit rng: Rng) {
  feature = rng.below(draft.study.features.size)
  cell = random_cell(draft, feature, edit rng)
  match rng.below(100) {
    0 => redraw(edit draft, cell.question, edit rng)
    1..=24 => {
      draft.set(cell, rng.below(draft.study.features[feature].levels.size))
      change_tied_features(edit draft, cell, edit rng)
    }
    25..=49 => {
      neighbor = Cell { ..cell, alternative: rng.below(draft.question_size) }
      exchange(edit draft, cell, neighbor, edit rng)
    }
    else => exchange(edit draft, cell, random_cell(draft, feature, edit rng), edit rng)
  }
}

fn random_cell(draft: Draft, feature: Int, edit rng: Rng) -> Cell {
  question = rng.below(draft.question_count)
  Cell { question, alternative: rng.below(draft.question_size), feature }
}

fn exchange(edit draft: Draft, first: Cell, second: Cell, edit rng: Rng) {
  proved require draft.has_cell(first)
    and draft.has_cell(second)
    and first.feature == second.feature

  first_level = draft.level_at(first)
  draft.set(first, draft.level_at(second))
  draft.set(second, first_level)
  change_tied_features(edit draft, first, edit rng)
  change_tied_features(edit draft, second, edit rng)
}

// Forbidden combinations can tie features together, so that none can change alone. So if a cell's
// new level completes one, this tries changing the other features in it.
fn change_tied_features(edit draft: Draft, changed: Cell, edit rng: Rng) {
  proved require draft.has_cell(changed)

  for _ in draft.study.features {
    broken = draft.study.forbidden.first_where(
      each => rules.contains(draft.alternative_at(changed), each)
    ) else return
    others = broken.filter(setting => setting.feature != changed.feature)
    other = rng.choice(others) else return
    level = rng.below(draft.study.features[other.feature].levels.size)
    draft.set(Cell { ..changed, feature: other.feature }, level)
  }
}

// In a cramped study, no small change leads from one fair question to another.
fn redraw(edit draft: Draft, question: Int, edit rng: Rng) {
  proved require 0 <= question < draft.question_count

  fresh = sampling.random_question(draft.study, draft.question_size, edit rng) else return
  draft.set_question(question, fresh)
}
