// A few rows of the table, indexed by trusted group, so that another row can be tried against them
// all at once. A row's slot is its position among them.
import ../../scores/overlaps { Overlap, Row }
import ./proofs/gains { row_gain, row_matches, size_in }

pub type Block {
  pub readonly rows: ProofOnly<List<Row>>,
  size: Int,
  smallest_row: Int,
  columns: Map<Int, Column>,
}
  claim @size == @rows.size and every row in @rows { @smallest_row <= row.size }
  claim every row in @rows { row.overlaps.all_distinct(overlap => overlap.trusted_item) }
  claim are_columns_of(@columns, @rows)

type Column { largest: Int = 0, shares: List<Share> = [] }
type Share { slot: Int, size: Int }

pub fn Block.of(rows: [Row]) -> Block {
  proved require every row in rows { row.overlaps.all_distinct(overlap => overlap.trusted_item) }
  claim result.rows == rows

  var smallest_row = rows[0].size, columns = Map<Int, Column>()
  for slot, row in rows {
    smallest_row = min(smallest_row, row.size)
    add_row(edit columns, slot, row.overlaps)
  }

  Block { rows: proof_only(rows), size: rows.size, smallest_row, columns }
}

fn add_row(edit columns: Map<Int, Column>, slot: Int, overlaps: [Overlap]) {
  claim has_added(columns, old columns, slot, overlaps)

  for at, overlap in overlaps {
    invariant has_added(columns, old columns, slot, overlaps[..at])

    edit column = columns.get_or_insert(overlap.trusted_item, Column {})
    column.largest = max(column.largest, overlap.size)
    column.shares.push(Share { slot, size: overlap.size })
  }
}

// No merge of this row with one of the block's gains more than this.
pub fn Block.most_gain_with(self, row: Row) -> Int {
  proved require row.size >= 0
  claim every other in @rows { row_gain(row, other) <= result }

  matches =
    row.overlaps.sum(overlap => overlap.size * (@columns.get(overlap.trusted_item)?.largest else 0))
  prove every other in @rows { row_matches(row, other) <= matches } by {
    largest_match_most(row.overlaps, other.overlaps, @columns)
  }

  prove every other in @rows { row.size * @smallest_row <= row.size * other.size }
  gain_of(matches, row.size * @smallest_row)
}

pub fn gain_of(matches: Int, new_pairs: Int) -> Int { matches - (new_pairs - matches) }

// For each slot, the pairs that belong together between its row and this one.
pub fn Block.matches_with(self, row: Row) -> List<Int> {
  claim result.size == @rows.size
  claim every slot, other in @rows { result[slot] == row_matches(row, other) }

  var matches = List.filled(@size, 0)
  for at, overlap in row.overlaps {
    invariant every slot, count in matches {
      count == matches_at(@columns, slot, row.overlaps[..at])
    }

    column = @columns.get(overlap.trusted_item) else continue
    for done, share in column.shares {
      invariant every slot, count in matches {
        count
          == matches_at(@columns, slot, row.overlaps[..at])
            + overlap.size * size_for(column.shares[..done], slot)
      }

      matches[share.slot] += overlap.size * share.size
    }
  }

  matches
}

// Whether the columns have just these rows' overlaps, and none is above its column's largest.
spec fn are_columns_of(columns: Map<Int, Column>, rows: [Row]) -> Bool {
  (every slot: Int {
    every group: Int {
      size_at(columns, slot, group)
        == if 0 <= slot < rows.size { size_in(rows[slot].overlaps, group) } else { 0 }
    }
  })
    and (every group: Int { largest_in(columns, group) >= 0 })
    and every row in rows { are_within(row.overlaps, columns) }
}

spec fn has_added(
  after: Map<Int, Column>,
  before: Map<Int, Column>,
  slot: Int,
  overlaps: [Overlap],
) -> Bool {
  (every each: Int {
    every group: Int {
      size_at(after, each, group)
        == size_at(before, each, group) + if each == slot { size_in(overlaps, group) } else { 0 }
    }
  })
    and (every group: Int { largest_in(after, group) >= largest_in(before, group) })
    and are_within(overlaps, after)
}

spec fn are_within(overlaps: [Overlap], columns: Map<Int, Column>) -> Bool {
  every overlap in overlaps { overlap.size <= largest_in(columns, overlap.trusted_item) }
}

spec fn largest_in(columns: Map<Int, Column>, group: Int) -> Int {
  columns.get(group)?.largest else 0
}

// How many items the row in a slot has of a trusted group.
spec fn size_at(columns: Map<Int, Column>, slot: Int, group: Int) -> Int {
  if columns.get(group) is some(column) { size_for(column.shares, slot) } else { 0 }
}

spec fn size_for(shares: [Share], slot: Int) -> Int {
  shares.sum(share => if share.slot == slot { share.size } else { 0 })
}

spec fn matches_at(columns: Map<Int, Column>, slot: Int, overlaps: [Overlap]) -> Int {
  overlaps.sum(overlap => overlap.size * size_at(columns, slot, overlap.trusted_item))
}

proof fn largest_match_most(mine: [Overlap], theirs: [Overlap], columns: Map<Int, Column>) {
  require theirs.all_distinct(overlap => overlap.trusted_item), are_within(theirs, columns)
  require every group: Int { largest_in(columns, group) >= 0 }
  claim mine.sum(overlap => overlap.size * size_in(theirs, overlap.trusted_item))
    <= mine.sum(overlap => overlap.size * largest_in(columns, overlap.trusted_item))

  if mine.last() is some(last) {
    largest_match_most(mine[..mine.size - 1], theirs, columns)
    size_is_within(theirs, last.trusted_item, largest_in(columns, last.trusted_item))
  }
}

proof fn size_is_within(overlaps: [Overlap], group: Int, most: Int) {
  require overlaps.all_distinct(overlap => overlap.trusted_item), most >= 0
  require every overlap in overlaps { overlap.trusted_item != group or overlap.size <= most }
  claim size_in(overlaps, group) <= most

  if overlaps.last() is some(last) {
    size_is_within(
      overlaps[..overlaps.size - 1],
      group,
      if last.trusted_item == group { 0 } else { most },
    )
  }
}
