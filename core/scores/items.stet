// Per-item scores, known as B-cubed (Bagga and Baldwin). Each item weighs the same, so one large
// group doesn't drown the rest as it does among pairs.
import math
import ./overlaps { Sizes }

// An item counts as one of its own group, so both scores are above 0.
pub data ItemScore {
  precision: F64,  // The share of its proposed group that belongs with it.
  recall: F64,     // The share of its trusted group that was put with it.
} where 0.0 < precision <= 1.0 and 0.0 < recall <= 1.0

// The harmonic mean of precision and recall.
pub fn ItemScore.f1(self) -> F64 { 2.0 * @precision * @recall / (@precision + @recall) }

// The score of each item in one of the table's cells.
pub fn score_in(cell: Sizes) -> ItemScore {
  overlap = F64(cell.overlap)
  ItemScore { precision: overlap / F64(cell.proposed), recall: overlap / F64(cell.trusted) }
}

pub fn mean_score(cells: [Sizes], judged: Int) -> ItemScore? {
  if judged == 0 { return none }

  var precision = math.ExactSum.new(), recall = math.ExactSum.new()
  for cell in cells {
    score = score_in(cell)
    precision.add(F64(cell.overlap) * score.precision)
    recall.add(F64(cell.overlap) * score.recall)
  }

  ItemScore { precision: precision.value() / F64(judged), recall: recall.value() / F64(judged) }
}
