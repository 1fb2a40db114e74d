// Grades a proposed grouping of items against a trusted one.
//
// An item is a position in the two lists that `compare` takes. A score is none where it would be
// 0/0, as precision is when nothing was grouped.

pub module

import ./core/labels { Leaders, leaders, leaders_of, trusted_leaders }
import ./core/repairs/lists/batch
import ./core/repairs/lists/proofs/steps { after_steps, reports }
import ./core/repairs/repair
import ./core/repairs/search/proofs/parts { keeps_largest_part_by }
import ./core/repairs/search/ranking { best_repairs, entries_of }
import ./core/repairs/search/shortlist { answer_for_all }
import ./core/scores/chance
import ./core/scores/information { information_in }
import ./core/scores/items
import ./core/scores/overlaps {
  Table, are_overlaps_of, cell_of, cells_by, cells_of, table_counts_labels,
}
import ./core/scores/pairs { are_pair_counts }
import ./core/two_runs/changes {
  ChangeKind, count_for, pairs_changed, runs_of, totals_count_labels,
}
import ./core/two_runs/examples
import ./core/two_runs/margin
import ./core/two_runs/touched
import ./core/two_runs/tuning { are_worst_first, sums_up_its_list, tuning_of }

// What the trusted set says of an item: `:group(label)`, `:alone` or `:unjudged`.
pub type Verdict<Label> = labels.Verdict<Label>

pub type PairCounts = pairs.PairCounts
pub type ItemScore = items.ItemScore
pub type Information = information.Information
pub type Overlap = overlaps.Overlap
pub type Repair = repair.Repair
pub type RepairKind = repair.RepairKind
pub type RepairRefused = repair.RepairRefused
pub type Applied = batch.Applied
pub type Outcome = batch.Outcome
pub type ListRefused = batch.ListRefused
pub type Tuning = tuning.Tuning
pub type PairChanges = changes.PairChanges
pub type TouchedGroup = touched.TouchedGroup
pub type ExamplePairs = examples.ExamplePairs
pub type Conclusion = margin.Conclusion

// The two lists have to describe the same items, or their positions wouldn't line up.
pub data SizesDiffer { proposed: Int, trusted: Int }

SizesDiffer is Shown {
  fn text(self) -> Text {
    "there are {@proposed} proposed labels, but {@trusted} trusted ones"
  }
}

// Two groupings of the same items. It keeps none of their labels.
pub type Comparison { leaders: Leaders, table: Table }
  claim @table.has_sizes_of(cells_by(@leaders), @leaders.proposed.size)

// Compares two groupings. A proposed label of none leaves its item unassigned, in a group by
// itself. It takes time and memory in proportion to the number of items.
pub fn compare<P: Key + Copy, T: Key + Copy>(proposed: [P?], trusted: [Verdict<T>]) -> Comparison
    fails SizesDiffer {
  claim fails == (proposed.size != trusted.size)
  claim if succeeds { result.size() == proposed.size }
  claim if succeeds {
    result.judged() == trusted.count(verdict => verdict is not :unjudged)
  }

  claim if succeeds { are_pair_counts(result.pairs(), proposed, trusted) }

  // The four kinds add up to all the pairs judged.
  claim if succeeds {
    2 * result.pairs().total() == result.judged() * (result.judged() - 1)
  }

  // Nothing is kept of the labels but each item's leaders, and whether it's alone.
  claim if succeeds {
    result.leaders.proposed == leaders(proposed)
      and result.leaders.trusted == trusted_leaders(trusted)
      and result.leaders.alone == trusted.map(verdict => verdict is :alone)
      and identical(result.table, Table.of(cells_of(result.leaders)))
  }

  if proposed.size != trusted.size {
    fail SizesDiffer { proposed: proposed.size, trusted: trusted.size }
  }

  both = leaders_of(proposed, trusted)
  cells = cells_of(both)
  table = Table.of(cells)
  proof table_counts_labels(table, cells, proposed, trusted)
  Comparison { leaders: both, table }
}

// The number of items, judged or not.
pub fn Comparison.size(self) -> Int { @leaders.proposed.size }

// The number of items that the trusted set covers.
pub fn Comparison.judged(self) -> Int { @table.judged }

pub fn Comparison.pairs(self) -> PairCounts { @table.pairs }

// The sparse table: every overlap that isn't empty, one proposed group after another.
pub fn Comparison.overlaps(self) -> List<Overlap> {
  claim are_overlaps_of(result, cells_by(@leaders))

  @table.overlap_list()
}

// One item's precision and recall, or none if it wasn't judged.
pub fn Comparison.item_score(self, item: Int) -> ItemScore? {
  require 0 <= item < @size()

  cell = try cell_of(@leaders.proposed[item], @leaders.trusted[item])
  items.score_in(@table.sizes_at(cell))
}

// The mean over the judged items, or none if there are none.
pub fn Comparison.mean_item_score(self) -> ItemScore? {
  items.mean_score(@table.cell_sizes(), @table.judged)
}

pub fn Comparison.information(self) -> Information {
  information_in(@table.cell_sizes(), @table.judged)
}

// Mutual information corrected for chance. It's 1, 0 on average or none in the same cases as
// `PairCounts.adjusted_rand_index`.
pub fn Comparison.adjusted_mutual_information(self) -> F64? {
  chance.adjusted_mutual_information(
    @information(),
    @table.proposed_sizes.values(),
    @table.trusted_sizes.values(),
  )
}

// Up to `limit` merges and splits, with the greatest `gain` first. Each one helps, and is priced as
// if it were the only one made. A group has at most one split on the list, which is its best.
pub fn Comparison.repairs(self, limit: Int) -> List<Repair> {
  require limit >= 0
  claim every each in result { each.is_priced_by(@leaders.trusted) }
  claim every each in result { each.knows_items_in(@leaders.trusted) }
  claim every each in result { each.has_groups_in(@leaders.as_labels()) }
  claim every each in result { each.kind is :merge or keeps_largest_part_by(each, @leaders) }
  claim result.size <= limit
  claim every each in result { each.gain() > 0 }
  claim every later in 0..result.size {
    every earlier in 0..later { result[earlier].gain() >= result[later].gain() }
  }

  // Nothing that's left out is better. proved.stet has this law in terms of the labels.
  claim if limit > 0 {
    answer_for_all(entries_of(result, @leaders), limit, @leaders)
  }

  best_repairs(@table, @leaders, limit)
}

// Goes through the repairs in order. One that fits when its turn comes is made, just as `apply`
// makes it, and any other is skipped. Each one that's made and needs a new label takes the next of
// `new_labels`. If it fails, it changes nothing.
pub fn apply_all<Label: Key + Copy>(
  repairs: [Repair],
  edit labels: [Label?],
  new_labels: [Label],
) -> Applied fails ListRefused {
  from new_labels

  spec end = after_steps(repairs, old labels, new_labels)

  claim if fails { labels == old labels }
  claim match end.refusal {
    some(:out_of_labels) => fails :out_of_labels
    some(:label_in_use) => fails :label_in_use
    none => succeeds and labels == end.labels and reports(result, end)
  }

  batch.apply_all(repairs, edit labels, new_labels)
}

// The three lists have to describe the same items.
pub data RunSizesDiffer { before: Int, after: Int, trusted: Int }

RunSizesDiffer is Shown {
  fn text(self) -> Text {
    "there are {@before} labels from before, {@after} from after and {@trusted} trusted ones"
  }
}

// Compares the labels that were proposed before a tuning with those from after it. A label in one
// run says nothing about the other. It takes memory in proportion to the number of items.
pub fn compare_runs<B: Key + Copy, A: Key + Copy, T: Key + Copy>(
  before: [B?],
  after: [A?],
  trusted: [Verdict<T>],
) -> Tuning fails RunSizesDiffer {
  claim fails == (before.size != after.size or after.size != trusted.size)
  claim if succeeds {
    every kind: ChangeKind {
      count_for(result.changes, kind) == pairs_changed(before, after, trusted, kind)
    }
  }

  claim if succeeds { are_worst_first(result.groups) and sums_up_its_list(result) }

  // Nothing but the items' leaders decides the result.
  claim if succeeds {
    identical(result, tuning_of(runs_of(before, after, trusted)))
  }

  if before.size != trusted.size or after.size != trusted.size {
    fail RunSizesDiffer { before: before.size, after: after.size, trusted: trusted.size }
  }

  runs = runs_of(before, after, trusted)
  proof totals_count_labels(runs, before, after, trusted)
  tuning_of(runs)
}
