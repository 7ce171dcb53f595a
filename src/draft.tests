import random
import ./counts
import ./samples { unordered }
import ./study { Feature }

fn sum_of_squares(row: [Int]) -> Int { row.sum(count => count * count) }

// The imbalance, worked out from nothing.
fn imbalance(features: [Feature], earlier: [Alternative], version: Version) -> Int {
  own = version.flat_map(question => question)
  var total = 0
  for shown in [own, earlier + own] {
    total += tally.level_weight * counts.count_levels(features, shown).sum(sum_of_squares)
    for first, tables in counts.count_pairs(features, shown) {
      total += tables[..first].sum(cross => cross.sum(sum_of_squares))
    }
  }

  overlap = version.sum(question => counts.count_levels(features, question).sum(sum_of_squares))
  total + overlap_weight(features.size) * overlap
}

test "a draft scores its changes as a recount would, and can take them back" (seed: Int) {
  var rng = random.new(seed)
  sizes = [2, 3, 4]
  study = unordered(sizes)
  features = study.features
  earlier = List.filled_by(5, _ => sizes.map(size => rng.below(size)))
  var earlier_tally = Tally.new(features)
  for alternative in earlier { earlier_tally.add(alternative) }

  var kept = List.filled_by(2, _ => List.filled_by(3, _ => sizes.map(size => rng.below(size))))
  var draft = Draft.new(study, kept, earlier_tally)
  for _ in 0..20 {
    cell = Cell { question: rng.below(2), alternative: rng.below(3), feature: rng.below(3) }
    draft.set(cell, rng.below(sizes[cell.feature]))
    expect draft.rise
      == imbalance(features, earlier, draft.questions) - imbalance(features, earlier, kept)

    match rng.below(4) {
      0 => {
        draft.keep()
        kept = draft.questions
      }
      1 => {
        draft.undo()
        expect draft.questions == kept and draft.rise == 0
      }
      else => {}
    }
  }
}
