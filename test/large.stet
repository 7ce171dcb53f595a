// Draws a design as large as a commercial study's, with a version for each of 300 respondents.

import choices { Study }
import ./support { feature, large_plan }

fn main() {
  study = Study.new([
    feature("price", 5, :best_first),
    feature("battery", 5, :worst_first),
    feature("weight", 4, :best_first),
    feature("storage", 4, :worst_first),
    feature("color", 3, :unordered),
    feature("screen", 3, :unordered),
    feature("keyboard", 2, :unordered),
    feature("brand", 6, :unordered),
  ])

  design = choices.draw(study, large_plan)
  if not design.confounds.is_empty() { panic("some effects are confounded") }

  // 14,400 alternatives divide evenly among any of these features' levels and pairs.
  for counts in design.level_counts { check_even(counts, 1) }
  for first, tables in design.pair_counts {
    for cross in tables[..first] { check_even(cross.flat_map(row => row), 3) }
  }
}

fn check_even(counts: [Int], tolerance: Int) {
  share = 14_400 / counts.size
  if counts.any(count => (count - share).abs() > tolerance) { panic("uneven counts: {counts}") }
}
