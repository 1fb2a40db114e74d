// The makeup of some items is the trusted leader of each one that was judged. A row of the table
// tallies its group's makeup, and a repair's gain depends only on its sides' makeups, so this is
// what ties the searches to the promises. It's all proofs, and none of it is compiled.
import ../../../labels { Leaders, leader_at }
import ../../../scores/overlaps {
  Overlap, Row, are_overlaps_of, are_rows_of, cell_at, cell_for, cells_by,
}

pub spec fn makeup(items: [Int], trusted: [Int?]) -> [Int] {
  items.filter_map(item => leader_at(trusted, item))
}

pub spec fn makeup_of(leaders: Leaders, group: Int) -> [Int] {
  opaque
  makeup(leaders.members(group), leaders.trusted)
}

// How many of a makeup's items are in one trusted group.
pub spec fn share(makeup: [Int], group: Int) -> Int { makeup.count(each => each == group) }

// Whether the overlaps have each trusted group of a makeup once.
pub spec fn covers(overlaps: [Overlap], makeup: [Int]) -> Bool {
  overlaps.all_distinct(overlap => overlap.trusted_item) and every group in makeup {
    any overlap in overlaps { overlap.trusted_item == group }
  }
}

// Whether they do, and each one's size is its share.
pub spec fn tallies(overlaps: [Overlap], makeup: [Int]) -> Bool {
  covers(overlaps, makeup)
    and every overlap in overlaps { overlap.size == share(makeup, overlap.trusted_item) }
}

pub spec fn is_true_row(row: Row, leaders: Leaders) -> Bool {
  opaque
  tallies(row.overlaps, makeup_of(leaders, row.group))
    and row.size == makeup_of(leaders, row.group).size
    and row.size > 0
}

// Whether each proposed group that has a judged item has one row, which is true of it.
pub spec fn are_true_rows(rows: [Row], leaders: Leaders) -> Bool {
  rows.all_distinct(row => row.group)
    and (every row in rows { is_true_row(row, leaders) })
    and every group in leaders.proposed {
      makeup_of(leaders, group).size == 0 or any row in rows { row.group == group }
    }
}

// A sum over a makeup's items can be taken an overlap at a time.
pub proof fn sum_by_overlaps(overlaps: [Overlap], makeup: [Int], f: fn(Int) -> Int) {
  require tallies(overlaps, makeup)
  claim makeup.sum(f) == overlaps.sum(overlap => overlap.size * f(overlap.trusted_item))

  sum_by_shares(overlaps, makeup, f)
}

pub proof fn sum_by_shares(overlaps: [Overlap], makeup: [Int], f: fn(Int) -> Int) {
  require covers(overlaps, makeup)
  claim makeup.sum(f)
    == overlaps.sum(overlap => share(makeup, overlap.trusted_item) * f(overlap.trusted_item))

  prove every overlap in overlaps {
    share(makeup, overlap.trusted_item) * f(overlap.trusted_item)
      == makeup.sum(group => if overlap.trusted_item == group { f(group) } else { 0 })
  } by {
    sum_of_one_group(makeup, overlap.trusted_item, f)
  }

  sum_by_rows_or_columns(
    makeup,
    overlaps,
    (group, overlap) => if overlap.trusted_item == group { f(group) } else { 0 },
    f,
    overlap => share(makeup, overlap.trusted_item) * f(overlap.trusted_item),
  )
}

proof fn sum_of_one_group(makeup: [Int], one: Int, f: fn(Int) -> Int) {
  claim makeup.sum(group => if one == group { f(group) } else { 0 }) == share(makeup, one) * f(one)

  if makeup.size > 0 { sum_of_one_group(makeup[..makeup.size - 1], one, f) }
}

pub proof fn rows_are_true(rows: [Row], list: [Overlap], leaders: Leaders) {
  require are_overlaps_of(list, cells_by(leaders)), are_rows_of(rows, list)
  claim are_true_rows(rows, leaders)

  prove every row in rows { is_true_row(row, leaders) } by { row_is_true(row, list, leaders) }
  prove every group in leaders.proposed {
    makeup_of(leaders, group).size == 0 or any row in rows { row.group == group }
  }
}

proof fn row_is_true(row: Row, list: [Overlap], leaders: Leaders) {
  require are_overlaps_of(list, cells_by(leaders)), row.is_cut_from(list)
  claim is_true_row(row, leaders)

  mine = makeup_of(leaders, row.group)
  unfold makeup_of(leaders, row.group)
  prove every overlap in row.overlaps { overlap.size == share(mine, overlap.trusted_item) } by {
    prove list.has(overlap) and overlap.proposed_item == row.group
    share_counts_cell(leaders, overlap, leaders.proposed.size)
  }

  makeup_is_listed(list, leaders, row.group)
  prove tallies(row.overlaps, mine)
  sum_by_overlaps(row.overlaps, mine, _ => 1)
}

proof fn makeup_is_listed(list: [Overlap], leaders: Leaders, group: Int) {
  require are_overlaps_of(list, cells_by(leaders))
  claim every trusted in makeup_of(leaders, group) {
    any overlap in list {
      overlap.proposed_item == group and overlap.trusted_item == trusted
    }
  }
}

proof fn share_counts_cell(leaders: Leaders, overlap: Overlap, size: Int) {
  spec members =
    range_list(0, size).filter(item => leaders.proposed.get(item) == overlap.proposed_item)

  require size <= leaders.proposed.size

  claim share(makeup(members, leaders.trusted), overlap.trusted_item)
    == range_list(0, size).count(item => cell_at(cells_by(leaders), item) == cell_for(overlap))

  if size > 0 { share_counts_cell(leaders, overlap, size - 1) }
}
