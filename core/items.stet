// Per-item scores, known as B-cubed (Bagga and Baldwin). Each item weighs the same, so one large
// group doesn't drown the rest as it does among pairs.
import math
import ./overlaps { Cell, Table }

// An item counts as one of its own group, so both scores are above 0.
pub data ItemScore {
  precision: F64,  // The share of its proposed group that belongs with it.
  recall: F64,     // The share of its trusted group that was put with it.
} where 0.0 < precision <= 1.0 and 0.0 < recall <= 1.0

// The harmonic mean of precision and recall.
pub fn ItemScore.f1(self) -> F64 { 2.0 * @precision * @recall / (@precision + @recall) }

// The score of each item in one of the table's cells.
pub fn score_in(table: Table, cell: Cell) -> ItemScore {
  overlap = F64(table.overlaps[cell])
  ItemScore {
    precision: overlap / F64(table.proposed_sizes[cell.proposed]),
    recall: overlap / F64(table.trusted_sizes[cell.trusted]),
  }
}

pub fn mean_score(table: Table) -> ItemScore? {
  if table.judged == 0 { return none }

  var precision = math.ExactSum.new(), recall = math.ExactSum.new()
  for cell, size in table.overlaps {
    score = score_in(table, cell)
    precision.add(F64(size) * score.precision)
    recall.add(F64(size) * score.recall)
  }

  judged = F64(table.judged)
  ItemScore { precision: precision.value() / judged, recall: recall.value() / judged }
}
