// The sparse table of overlaps between the proposed groups and the trusted ones.
import ../labels { Leaders, Verdict, belong_together, is_judged, together }
import ../lemmas/chunks { chunks_are_groups }
import ../lemmas/counting { pairs_same, pairs_where }
import ../lemmas/tally { is_tally }
import ./pairs { PairCounts, are_pair_counts, is_judged_as, pairs_of_kind }

// A proposed group and a trusted one, each known by its first item.
pub data Cell { proposed: Int, trusted: Int }

// Every size counts only judged items, and none is 0.
pub type Table {
  pub readonly judged: Int = 0,
  pub readonly proposed_sizes: Map<Int, Int> = Map(),
  pub readonly trusted_sizes: Map<Int, Int> = Map(),
  pub readonly overlaps: Map<Cell, Int> = Map(),
  pub readonly pairs: PairCounts = PairCounts {},
}

// Each item's cell, from its leaders on the two sides.
pub fn cells_of(leaders: Leaders) -> List<Cell?> {
  claim result == cells_by(leaders)

  List.filled_by(
    leaders.proposed.size,
    item => cell_of(leaders.proposed[item], leaders.trusted[item]),
  )
}

pub spec fn cells_by(leaders: Leaders) -> [Cell?] {
  claim result.size == leaders.proposed.size
  claim every item, cell in result {
    cell?.trusted == leaders.trusted[item]
      and if cell is some(judged) { judged.proposed == leaders.proposed[item] }
  }

  range_list(0, leaders.proposed.size).map(item => if leaders.trusted[item] is some(trusted) {
    some(Cell { proposed: leaders.proposed[item], trusted })
  } else {
    none
  })
}

pub fn cell_of(proposed: Int, trusted: Int?) -> Cell? { Cell { proposed, trusted: try trusted } }

// Takes each item's cell, which is none if the item wasn't judged.
pub fn Table.of(cells: [Cell?]) -> Table {
  claim result.judged == cells.count(cell => cell is not none)
  claim result.has_sizes_of(cells, cells.size)
  claim result.is_tally_of(judged_cells(cells))
  claim result.has_pairs_of(cells, cells.size)
  claim result.pairs.add_up_to_pairs_among(result.judged)

  var table = Table {}
  for item, cell in cells {
    invariant table.judged == cells[..item].count(each => each is not none)
    invariant table.has_sizes_of(cells, item)
    invariant table.is_tally_of(judged_cells(cells[..item]))
    invariant table.has_pairs_of(cells, item)
    invariant table.pairs.add_up_to_pairs_among(table.judged)

    proof sort_earlier_items(cells, item, item)
    if cell is some(judged) { table.add(judged, proof_only(judged_cells(cells[..item]))) }
  }

  table
}

// A new item makes one pair with each earlier one, whose cell decides the kind.
fn Table.add(edit self, cell: Cell, earlier: ProofOnly<List<Cell>>) {
  claim if (old self).is_tally_of(earlier) { @is_tally_of(earlier + [cell]) }

  in_both = count_one(edit @overlaps, cell, earlier)
  in_proposed =
    count_one(edit @proposed_sizes, cell.proposed, proof_only(earlier.map(each => each.proposed)))
  in_trusted =
    count_one(edit @trusted_sizes, cell.trusted, proof_only(earlier.map(each => each.trusted)))

  @pairs.correct += in_both
  @pairs.wrong += in_proposed - in_both
  @pairs.missed += in_trusted - in_both
  @pairs.apart += @judged - in_proposed - in_trusted + in_both
  @judged += 1
}

// Adds 1 to a key's count, and returns what it was before.
fn count_one<K: Key + Plain>(edit counts: Map<K, Int>, key: K, earlier: ProofOnly<List<K>>) -> Int {
  claim if is_tally(old counts, earlier) { is_tally(counts, earlier + [key]) }

  edit count = counts.get_or_insert(key, 0)
  count += 1
  count - 1
}

// The judged items in a cell, and in its two groups. The scores are given these and not the table,
// so they can't depend on where a group's first item is.
pub data Sizes { overlap: Int, proposed: Int, trusted: Int }

pub fn Table.sizes_at(self, cell: Cell) -> Sizes {
  claim result == @sizes_of(cell)

  @sizes_around(cell, @overlaps[cell])
}

pub fn Table.cell_sizes(self) -> List<Sizes> {
  claim result == @sizes_in_order()

  @overlaps.map((cell, size) => @sizes_around(cell, size))
}

pub spec fn Table.sizes_in_order(self) -> [Sizes] {
  @overlaps.entry_list().map(entry => @sizes_of(entry.key))
}

pub spec fn Table.sizes_of(self, cell: Cell) -> Sizes {
  Sizes {
    overlap: @overlaps.get(cell) else 0,
    proposed: @proposed_sizes.get(cell.proposed) else 0,
    trusted: @trusted_sizes.get(cell.trusted) else 0,
  }
}

fn Table.sizes_around(self, cell: Cell, overlap: Int) -> Sizes {
  Sizes { overlap, proposed: @proposed_sizes[cell.proposed], trusted: @trusted_sizes[cell.trusted] }
}

// The judged items that a proposed group shares with a trusted one. Each group is given by its
// first item, where its label can be looked up.
pub data Overlap { proposed_item: Int, trusted_item: Int, size: Int } where size > 0

pub spec fn cell_for(overlap: Overlap) -> Cell {
  Cell { proposed: overlap.proposed_item, trusted: overlap.trusted_item }
}

pub fn Table.overlap_list(self) -> List<Overlap> {
  claim result.sorted((a, b) => a.proposed_item < b.proposed_item)
  claim result.all_distinct(overlap => cell_for(overlap))
  claim every overlap in result { @overlaps.get(cell_for(overlap)) == overlap.size }
  claim every cell, _ in @overlaps {
    any overlap in result { cell_for(overlap) == cell }
  }

  var list = @overlaps.map((cell, size) => {
    Overlap { proposed_item: cell.proposed, trusted_item: cell.trusted, size }
  })

  list.sort_by_int(overlap => overlap.proposed_item)
  list
}

// Whether the list has each item's cell once, with the number of items in it, and keeps each
// proposed group's cells together.
pub spec fn are_overlaps_of(list: [Overlap], cells: [Cell?]) -> Bool {
  list.sorted((a, b) => a.proposed_item < b.proposed_item)
    and list.all_distinct(overlap => cell_for(overlap))
    and (every overlap in list {
      overlap.size
        == range_list(0, cells.size).count(item => cell_at(cells, item) == cell_for(overlap))
    })
    and every cell in cells {
      cell is none or any overlap in list { cell_for(overlap) == cell }
    }
}

// One proposed group's line of the table.
pub data Row { group: Int, size: Int, overlaps: [Overlap] }

// Cuts a table's `overlap_list` into rows.
pub fn rows_of(list: [Overlap]) -> List<Row> {
  proved require list.sorted((a, b) => a.proposed_item < b.proposed_item)
  claim are_rows_of(result, list)

  proof chunks_are_groups(list, overlap => overlap.proposed_item)
  list.chunks_by(overlap => overlap.proposed_item).map(overlaps => {
    Row { group: overlaps[0].proposed_item, size: overlaps.sum(overlap => overlap.size), overlaps }
  })
}

pub spec fn are_rows_of(rows: [Row], list: [Overlap]) -> Bool {
  rows.all_distinct(row => row.group)
    and (every row in rows { row.is_cut_from(list) })
    and every overlap in list {
      any row in rows { row.group == overlap.proposed_item }
    }
}

pub spec fn Row.is_cut_from(self, list: [Overlap]) -> Bool {
  @overlaps.size > 0
    and @overlaps == list.filter(overlap => overlap.proposed_item == @group)
    and @size == @overlaps.sum(overlap => overlap.size)
}

// Whether two items are both judged, and are together in just the groupings that are named.
pub spec fn is_kind(cells: [Cell?], a: Int, b: Int, in_proposed: Bool, in_trusted: Bool) -> Bool {
  cell_at(cells, a) is some(x)
    and cell_at(cells, b) is some(y)
    and (x.proposed == y.proposed) == in_proposed
    and (x.trusted == y.trusted) == in_trusted
}

pub spec fn cell_at(cells: [Cell?], item: Int) -> Cell? {
  if 0 <= item < cells.size { cells[item] } else { none }
}

pub spec fn Table.has_pairs_of(self, cells: [Cell?], size: Int) -> Bool {
  @pairs.correct == pairs_where(size, (a, b) => is_kind(cells, a, b, true, true))
    and @pairs.wrong == pairs_where(size, (a, b) => is_kind(cells, a, b, true, false))
    and @pairs.missed == pairs_where(size, (a, b) => is_kind(cells, a, b, false, true))
    and @pairs.apart == pairs_where(size, (a, b) => is_kind(cells, a, b, false, false))
}

pub spec fn judged_cells(cells: [Cell?]) -> [Cell] { cells.filter_map(cell => cell) }

pub spec fn Table.is_tally_of(self, cells: [Cell]) -> Bool {
  opaque
  is_tally(@overlaps, cells)
    and is_tally(@proposed_sizes, cells.map(cell => cell.proposed))
    and is_tally(@trusted_sizes, cells.map(cell => cell.trusted))
}

pub spec fn Table.has_sizes_of(self, cells: [Cell?], size: Int) -> Bool {
  items = range_list(0, size)
  @judged == items.count(a => cell_at(cells, a) is not none)
    and (every group: Int {
      (@proposed_sizes.get(group) else 0) == items.count(a => cell_at(cells, a)?.proposed == group)
    })
    and (every group: Int {
      (@trusted_sizes.get(group) else 0) == items.count(a => cell_at(cells, a)?.trusted == group)
    })
    and (every cell: Cell {
      (@overlaps.get(cell) else 0) == items.count(a => cell_at(cells, a) == cell)
    })
}

// The sizes that `add` reads say how many of the first `size` items make each kind of pair with
// `item`.
proof fn sort_earlier_items(cells: [Cell?], size: Int, item: Int) {
  spec items = range_list(0, size)
  spec correct = items.count(a => is_kind(cells, a, item, true, true))
  spec wrong = items.count(a => is_kind(cells, a, item, true, false))
  spec missed = items.count(a => is_kind(cells, a, item, false, true))
  spec apart = items.count(a => is_kind(cells, a, item, false, false))

  claim if cell_at(cells, item) is some(cell) {
    correct == items.count(a => cell_at(cells, a) == cell)
      and correct + wrong == items.count(a => cell_at(cells, a)?.proposed == cell.proposed)
      and correct + missed == items.count(a => cell_at(cells, a)?.trusted == cell.trusted)
      and correct + wrong + missed + apart == items.count(a => cell_at(cells, a) is not none)
  } else {
    correct == 0 and wrong == 0 and missed == 0 and apart == 0
  }

  if size > 0 { sort_earlier_items(cells, size - 1, item) }
}

// Whether the cells judge and group the items as these labels do.
pub spec fn stand_for<P: Equal, T: Equal>(
  cells: [Cell?],
  proposed: [P?],
  trusted: [Verdict<T>],
) -> Bool {
  cells.size == proposed.size
    and cells.size == trusted.size
    and (every item, cell in cells { (cell is not none) == is_judged(trusted, item) })
    and every b in 0..cells.size {
      every a in 0..b {
        if cells[a] is some(x) and cells[b] is some(y) {
          (x.proposed == y.proposed) == together(proposed, a, b)
            and (x.trusted == y.trusted) == belong_together(trusted, a, b)
        }
      }
    }
}

// What a table counts of some cells is true of the labels that they stand for.
pub proof fn table_counts_labels<P: Equal, T: Equal>(
  table: Table,
  cells: [Cell?],
  proposed: [P?],
  trusted: [Verdict<T>],
) {
  require stand_for(cells, proposed, trusted), table.has_pairs_of(cells, cells.size)
  claim cells.count(cell => cell is not none) == trusted.count(verdict => verdict is not :unjudged)
  claim are_pair_counts(table.pairs, proposed, trusted)

  kind_counts_labels(cells, proposed, trusted, true, true)
  kind_counts_labels(cells, proposed, trusted, true, false)
  kind_counts_labels(cells, proposed, trusted, false, true)
  kind_counts_labels(cells, proposed, trusted, false, false)
  prove every n in 0..=cells.size {
    cells[..n].count(cell => cell is not none)
      == trusted[..n].count(verdict => verdict is not :unjudged)
  }
}

proof fn kind_counts_labels<P: Equal, T: Equal>(
  cells: [Cell?],
  proposed: [P?],
  trusted: [Verdict<T>],
  in_proposed: Bool,
  in_trusted: Bool,
) {
  require stand_for(cells, proposed, trusted)
  claim pairs_where(cells.size, (a, b) => is_kind(cells, a, b, in_proposed, in_trusted))
    == pairs_of_kind(proposed, trusted, in_proposed, in_trusted)

  pairs_same(
    cells.size,
    (a, b) => is_kind(cells, a, b, in_proposed, in_trusted),
    (a, b) => together(proposed, a, b) == in_proposed and is_judged_as(trusted, a, b, in_trusted),
  )
}

// What `overlaps` means: each one counts the items that its two groups share, and each judged item
// is in just one.
pub spec fn are_shared_by<P: Equal, T: Equal>(
  list: [Overlap],
  proposed: [P?],
  trusted: [Verdict<T>],
) -> Bool {
  (every overlap in list {
    overlap.size == range_list(0, proposed.size)
      .count(item => is_in(cell_for(overlap), item, proposed, trusted))
  })
    and every item in 0..proposed.size {
      list.count(overlap => is_in(cell_for(overlap), item, proposed, trusted))
        == Int(is_judged(trusted, item))
    }
}

spec fn is_in<P: Equal, T: Equal>(
  cell: Cell,
  item: Int,
  proposed: [P?],
  trusted: [Verdict<T>],
) -> Bool {
  together(proposed, cell.proposed, item) and belong_together(trusted, cell.trusted, item)
}

pub proof fn overlaps_of_cells_are_shared<P: Equal, T: Equal>(
  list: [Overlap],
  cells: [Cell?],
  proposed: [P?],
  trusted: [Verdict<T>],
) {
  require are_overlaps_of(list, cells), cells.size == proposed.size
  require every item, cell in cells { (cell is not none) == is_judged(trusted, item) }
  require every cell in cells {
    if cell is some(judged) {
      every item in 0..cells.size {
        is_in(judged, item, proposed, trusted) == (cells[item] == cell)
      }
    }
  }

  claim are_shared_by(list, proposed, trusted)

  prove every overlap in list { cells.has(cell_for(overlap)) }

  prove every overlap in list {
    overlap.size == range_list(0, proposed.size)
      .count(item => is_in(cell_for(overlap), item, proposed, trusted))
  } by {
    count_same(
      range_list(0, cells.size),
      item => cell_at(cells, item) == cell_for(overlap),
      item => is_in(cell_for(overlap), item, proposed, trusted),
    )
  }

  prove every item in 0..proposed.size {
    list.count(overlap => is_in(cell_for(overlap), item, proposed, trusted))
      == Int(is_judged(trusted, item))
  } by {
    count_same(
      list,
      overlap => is_in(cell_for(overlap), item, proposed, trusted),
      overlap => cell_for(overlap) == cells[item],
    )
  }
}
