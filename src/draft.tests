import random
import ./recount { imbalance }
import ./samples { unordered }

test "a draft scores its changes as a recount would, and can take them back" (seed: Int) {
  var rng = random.new(seed)
  sizes = [2, 3, 4]
  study = unordered(sizes)
  features = study.features
  earlier = List.filled_by(5, _ => sizes.map(size => rng.below(size)))
  var earlier_tally = Tally.new(features)
  for alternative in earlier { earlier_tally.add(alternative) }

  var kept = List.filled_by(2, _ => List.filled_by(3, _ => sizes.map(size => rng.below(size))))
  var draft = Draft.new(study, kept, earlier_tally)
  for _ in 0..20 {
    cell = Cell { question: rng.below(2), alternative: rng.below(3), feature: rng.below(3) }
    draft.set(cell, rng.below(sizes[cell.feature]))
    expect draft.rise
      == imbalance(features, earlier, draft.questions) - imbalance(features, earlier, kept)

    match rng.below(4) {
      0 => {
        draft.keep()
        kept = draft.questions
      }
      1 => {
        draft.undo()
        expect draft.questions == kept and draft.rise == 0
      }
      else => {}
    }
  }
}
