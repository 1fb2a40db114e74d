// Why dropping the unjudged items leaves the table's sizes and pair counts as they were, though its
// groups get other leaders. It's all proofs.
import ../../labels { Verdict, belong_together, is_judged, together }
import ../../lemmas/among_judged { is_selection, judged_items, pairs_among_judged }
import ../../lemmas/tally { alike_keys_tally_alike }
import ../overlaps { Cell, Table, judged_cells, stand_for }
import ../pairs { PairCounts, are_pair_counts, is_judged_as, pairs_of_kind }

// Whether two lists of cells differ only in the leaders by which they know their groups.
pub spec fn group_alike(a: [Cell], b: [Cell]) -> Bool {
  a.size == b.size and every i in 0..a.size {
    every j in 0..a.size {
      (a[i].proposed == a[j].proposed) == (b[i].proposed == b[j].proposed)
        and (a[i].trusted == a[j].trusted) == (b[i].trusted == b[j].trusted)
    }
  }
}

pub proof fn tables_have_same_sizes(mine: Table, a: [Cell], theirs: Table, b: [Cell]) {
  require mine.is_tally_of(a), theirs.is_tally_of(b), group_alike(a, b)
  claim every at in 0..a.size { mine.sizes_of(a[at]) == theirs.sizes_of(b[at]) }
  claim mine.sizes_in_order() == theirs.sizes_in_order()
  claim mine.proposed_sizes.entry_list().map(entry => entry.value)
    == theirs.proposed_sizes.entry_list().map(entry => entry.value)
  claim mine.trusted_sizes.entry_list().map(entry => entry.value)
    == theirs.trusted_sizes.entry_list().map(entry => entry.value)

  alike_keys_tally_alike(mine.overlaps, a, theirs.overlaps, b)
  alike_keys_tally_alike(
    mine.proposed_sizes,
    a.map(cell => cell.proposed),
    theirs.proposed_sizes,
    b.map(cell => cell.proposed),
  )
  alike_keys_tally_alike(
    mine.trusted_sizes,
    a.map(cell => cell.trusted),
    theirs.trusted_sizes,
    b.map(cell => cell.trusted),
  )
}

pub proof fn judged_cells_group_alike<P: Equal, T: Equal>(
  cells: [Cell?],
  proposed: [P?],
  trusted: [Verdict<T>],
  kept_cells: [Cell?],
  kept_proposed: [P?],
  kept_trusted: [Verdict<T>],
) {
  spec kept = judged_items(trusted, trusted.size)

  require stand_for(cells, proposed, trusted), stand_for(kept_cells, kept_proposed, kept_trusted)
  require is_selection(kept_proposed, proposed, kept), is_selection(kept_trusted, trusted, kept)

  claim judged_cells(cells).size == kept.size
    and group_alike(judged_cells(cells), judged_cells(kept_cells))
  claim every at, item in kept {
    cells[item] == judged_cells(cells)[at] and kept_cells[at] == judged_cells(kept_cells)[at]
  }

  judged_cells_are_at_items(cells, trusted, cells.size)
  all_cells_are_judged(kept_cells)
  prove every j in 0..kept.size {
    every i in 0..j {
      together(kept_proposed, i, j) == together(proposed, kept[i], kept[j])
        and belong_together(kept_trusted, i, j) == belong_together(trusted, kept[i], kept[j])
    }
  }
}

proof fn judged_cells_are_at_items<T>(cells: [Cell?], trusted: [Verdict<T>], size: Int) {
  require 0 <= size <= cells.size,
    every item, cell in cells { (cell is not none) == is_judged(trusted, item) }
  claim judged_cells(cells[..size]).size == judged_items(trusted, size).size
  claim every at, item in judged_items(trusted, size) {
    cells[item] == judged_cells(cells[..size])[at]
  }

  if size > 0 { judged_cells_are_at_items(cells, trusted, size - 1) }
}

proof fn all_cells_are_judged(cells: [Cell?]) {
  require every cell in cells { cell is not none }
  claim judged_cells(cells).size == cells.size
    and every at, cell in cells { cell == judged_cells(cells)[at] }

  if cells.size > 0 { all_cells_are_judged(cells[..cells.size - 1]) }
}

pub proof fn pair_counts_are_kept<P: Equal, T: Equal>(
  counts: PairCounts,
  proposed: [P?],
  trusted: [Verdict<T>],
  kept_proposed: [P?],
  kept_trusted: [Verdict<T>],
) {
  spec kept = judged_items(trusted, proposed.size)

  require is_selection(kept_proposed, proposed, kept), is_selection(kept_trusted, trusted, kept)

  claim are_pair_counts(counts, proposed, trusted)
    == are_pair_counts(counts, kept_proposed, kept_trusted)

  kind_is_kept(proposed, trusted, kept_proposed, kept_trusted, true, true)
  kind_is_kept(proposed, trusted, kept_proposed, kept_trusted, true, false)
  kind_is_kept(proposed, trusted, kept_proposed, kept_trusted, false, true)
  kind_is_kept(proposed, trusted, kept_proposed, kept_trusted, false, false)
}

proof fn kind_is_kept<P: Equal, T: Equal>(
  proposed: [P?],
  trusted: [Verdict<T>],
  kept_proposed: [P?],
  kept_trusted: [Verdict<T>],
  in_proposed: Bool,
  in_trusted: Bool,
) {
  spec kept = judged_items(trusted, proposed.size)

  require is_selection(kept_proposed, proposed, kept), is_selection(kept_trusted, trusted, kept)

  claim pairs_of_kind(proposed, trusted, in_proposed, in_trusted)
    == pairs_of_kind(kept_proposed, kept_trusted, in_proposed, in_trusted)

  pairs_among_judged(
    trusted,
    proposed.size,
    (a, b) => together(proposed, a, b) == in_proposed and is_judged_as(trusted, a, b, in_trusted),
    (a, b) => together(kept_proposed, a, b) == in_proposed
      and is_judged_as(kept_trusted, a, b, in_trusted),
  )
}
