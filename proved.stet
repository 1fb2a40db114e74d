// Laws about several calls. This file is only here for its proofs, and users can't import it.
import ./core/labels { belong_together, is_judged, leaders, leaders_of, together, trusted_leaders }
import ./core/lemmas/among_judged { is_selection, judged_items }
import ./core/repairs/coverage { Coverage }
import ./core/repairs/lists/proofs/steps { after_steps, refusal_is_final, reports }
import ./core/repairs/proofs/promise { promise_is_the_change, promises_add_up }
import ./core/repairs/repair { priced, whole_groups_fit }
import ./core/repairs/search/proofs/errors { empty_list_means_no_error }
import ./core/repairs/search/proofs/parts { keeps_largest_part, parts_are_the_labels }
import ./core/repairs/search/proofs/rivals { is_outdone, rival_is_outdone }
import ./core/repairs/sides { Side }
import ./core/scores/overlaps {
  Table, are_shared_by, cells_by, cells_of, judged_cells, overlaps_of_cells_are_shared,
}
import ./core/scores/pairs { no_pair_is_of_kind }
import ./core/scores/proofs/unjudged {
  judged_cells_group_alike, pair_counts_are_kept, tables_have_same_sizes,
}
import ./core/two_runs/changes { ChangeKind, count_for, runs_of }
import ./core/two_runs/proofs/accounts { rise_is_gained_less_dropped }
import ./core/two_runs/proofs/dropping {
  figure_is_kept, kept_labels_give_judged_selection, totals_are_kept,
}
import ./core/two_runs/proofs/listed {
  are_right_about, has_group_unjudged, list_is_true_of_labels, totals_drop_by_group,
}
import ./regroup {
  Applied, Comparison, Information, ItemScore, ListRefused, Overlap, PairCounts, Repair, Tuning,
  Verdict, apply_all, compare, compare_runs,
}

// A generic law is proved for all of its inputs, but only at the types that some call gives it.
// These calls give every law each mix of texts and whole numbers, and their values don't matter.
pub fn laws_hold_for_texts_and_numbers(repair: Repair) {
  laws_hold_for<Text, Text>("", repair)
  laws_hold_for<Text, Int>("", repair)
  laws_hold_for<Int, Text>(0, repair)
  laws_hold_for<Int, Int>(0, repair)
}

fn laws_hold_for<P: Key + Copy, T: Key + Copy>(label: P, repair: Repair) {
  var proposed = List<P?>(), trusted = List<Verdict<T>>()

  // No proof needs these two steps, but without them the laws would be proved for numbers alone.
  proof {
    renaming_changes_nothing<P, T, Int, Int>(proposed, trusted, [], [])
    unassigned_items_match_nothing(proposed, trusted)
  }

  _ = unjudged_items_change_no_score(proposed, trusted, proposed, trusted, 0, 0)
  _ = overlaps_count_the_labels(proposed, trusted)
  _ = fresh_repair_is_accepted(edit proposed, trusted, 0, 0, label)
  _ = repair_fits_groups_that_have_grown([], trusted, 0, 0, proposed)
  _ = no_repair_is_made_in_fewer_items([], trusted, 0, 0, edit proposed, label)
  _ = repair_keeps_its_promise([], trusted, 0, 0, edit proposed, trusted, label)
  _ = list_is_applied_one_by_one([repair], edit proposed, [label], label)
  _ = list_keeps_its_promise([], trusted, [], edit proposed, trusted, [label])
  _ = no_better_repair_is_left_out(edit proposed, trusted, 1, repair, label)
  _ = split_keeps_its_largest_part(proposed, trusted, 0, 0)
  _ = any_error_gets_a_repair(proposed, trusted, 1)
  tuning_laws_hold_for<P, Text, T>()
  tuning_laws_hold_for<P, Int, T>()
}

fn tuning_laws_hold_for<B: Key + Copy, A: Key + Copy, T: Key + Copy>() {
  (before, after, trusted) = (List<B?>(), List<A?>(), List<Verdict<T>>())

  // As above, this step is only here to give the law its types.
  proof renaming_changes_no_tuning(before, after, trusted, [], [], [])

  _ = changes_account_for_the_pair_counts(before, after, trusted)
  _ = touched_groups_are_listed(before, after, trusted, 0)
  _ = group_counts_are_the_drop(before, after, trusted, trusted, 0, :found)
  _ = unjudged_items_change_no_tuning(before, after, trusted, before, after, trusted)
}

// Renaming the groups gives the very same Comparison. Every score and repair is worked out from
// that alone. An unassigned item may even be given a label of its own. If an item that's `:alone`
// is given one, a split's other side may stay, but the scores are still the same.
pub proof fn renaming_changes_nothing<P: Key + Copy, T: Key + Copy, NewP: Key + Copy, NewT: Key + Copy>(
  proposed: [P?],
  trusted: [Verdict<T>],
  new_proposed: [NewP?],
  new_trusted: [Verdict<NewT>],
) {
  spec size = proposed.size

  require trusted.size == size, new_proposed.size == size, new_trusted.size == size
  require every a in 0..size {
    every b in 0..size {
      together(proposed, a, b) == together(new_proposed, a, b)
        and belong_together(trusted, a, b) == belong_together(new_trusted, a, b)
    }
  }

  claim if compare(proposed, trusted) returns before {
    if compare(new_proposed, new_trusted) returns after {
      identical(scores(before), scores(after))
        and every item in 0..size { identical(before.item_score(item), after.item_score(item)) }
    }
  }

  claim if every item in 0..size { (trusted[item] is :alone) == (new_trusted[item] is :alone) } {
    identical(compare(proposed, trusted), compare(new_proposed, new_trusted))
  }

  prove leaders(proposed) == leaders(new_proposed)
  prove trusted_leaders(trusted) == trusted_leaders(new_trusted)
}

// Leaving every item unassigned proposes no match, however many items there are.
pub proof fn unassigned_items_match_nothing<P: Key + Copy, T: Key + Copy>(
  proposed: [P?],
  trusted: [Verdict<T>],
) {
  require proposed.size == trusted.size, every label in proposed { label is none }

  claim compare(proposed, trusted).pairs().correct == 0
  claim compare(proposed, trusted).pairs().wrong == 0

  no_pair_is_of_kind(proposed, trusted, true, true)
  no_pair_is_of_kind(proposed, trusted, true, false)
}

// Dropping every unjudged item changes no score, even in its last bit. So it can't matter how many
// there are, where they are, or how they're labeled. `item` is at `kept_item` once they're gone.
pub fn unjudged_items_change_no_score<P: Key + Copy, T: Key + Copy>(
  proposed: [P?],
  trusted: [Verdict<T>],
  kept_proposed: [P?],
  kept_trusted: [Verdict<T>],
  item: Size,
  kept_item: Size,
) -> ProofOnly<Bool> {
  spec kept = judged_items(trusted, trusted.size)

  proved require is_selection(kept_proposed, proposed, kept),
    is_selection(kept_trusted, trusted, kept)
  proved require kept.is_empty() or kept.get(kept_item) == item
  claim if succeeds { result }

  all = compare(proposed, trusted)
  judged = compare(kept_proposed, kept_trusted)

  // The comparisons' own cells and tables are private, so these are made again for the proof.
  cells = cells_of(leaders_of(proposed, trusted))
  kept_cells = cells_of(leaders_of(kept_proposed, kept_trusted))
  (table, kept_table) = (Table.of(cells), Table.of(kept_cells))
  proof {
    pair_counts_are_kept(all.pairs(), proposed, trusted, kept_proposed, kept_trusted)
    judged_cells_group_alike(cells, proposed, trusted, kept_cells, kept_proposed, kept_trusted)
    tables_have_same_sizes(table, judged_cells(cells), kept_table, judged_cells(kept_cells))
  }

  prove identical(table.sizes_in_order(), kept_table.sizes_in_order())
  prove table.judged == kept_table.judged by {
    prove table.judged == judged_cells(cells).size
    prove kept_table.judged == judged_cells(kept_cells).size
  }

  (before, after) = (scores(all), scores(judged))

  // Taken one score at a time, this is proved in seconds and not in minutes.
  prove before.judged == after.judged and before.pairs == after.pairs
  prove identical(before.mean, after.mean)
  prove identical(before.information, after.information)
  prove identical(before.adjusted, after.adjusted)
  if kept_trusted.is_empty() { return proof_only(identical(before, after)) }
  (item_before, item_after) = (all.item_score(item), judged.item_score(kept_item))
  proof_only(identical(before, after) and identical(item_before, item_after))
}

// Every score that isn't one item's is among these, or is worked out from one of them alone.
data Scores {
  judged: Int,
  pairs: PairCounts,
  mean: ItemScore?,
  information: Information,
  adjusted: F64?,
}

fn scores(comparison: Comparison) -> Scores {
  Scores {
    judged: comparison.judged(),
    pairs: comparison.pairs(),
    mean: comparison.mean_item_score(),
    information: comparison.information(),
    adjusted: comparison.adjusted_mutual_information(),
  }
}

// Each overlap's size is the number of items that its two groups share, and each judged item is in
// just one overlap.
pub fn overlaps_count_the_labels<P: Key + Copy, T: Key + Copy>(
  proposed: [P?],
  trusted: [Verdict<T>],
) -> List<Overlap> {
  claim if succeeds { are_shared_by(result, proposed, trusted) }

  overlaps = compare(proposed, trusted).overlaps()
  both = leaders_of(proposed, trusted)
  proof overlaps_of_cells_are_shared(overlaps, cells_by(both), proposed, trusted)
  overlaps
}

// The labels that a repair was suggested for accept it, given a new label that isn't in use.
pub fn fresh_repair_is_accepted<P: Key + Copy, T: Key + Copy>(
  edit proposed: [P?],
  trusted: [Verdict<T>],
  limit: Size,
  rank: Size,
  new_label: P,
) -> Bool {
  from new_label

  require proposed.size == trusted.size, every label in proposed { label != new_label }
  claim succeeds and result

  repair = compare(proposed, trusted).repairs(limit).get(rank) else return true
  both = leaders_of(proposed, trusted)
  proof whole_groups_fit(repair, proposed, both)
  fitted = repair.fits(proposed)
  repair.apply(edit proposed, new_label)
  fitted
}

// In any labels that have as many items or more, a suggested repair fits just if each side is
// within a group, which is the same one for a split and not for a merge, and every judged item in
// those groups is listed.
pub fn repair_fits_groups_that_have_grown<P: Key + Copy, T: Key + Copy>(
  proposed: [P?],
  trusted: [Verdict<T>],
  limit: Size,
  rank: Size,
  labels: [P?],
) -> ProofOnly<Bool> {
  claim if succeeds and labels.size >= proposed.size { result }

  repair = compare(proposed, trusted).repairs(limit).get(rank) else return proof_only(true)
  fits = repair.fits(labels)
  proof_only(
    fits == (repair.has_sides_in(labels) and lists_judged_members(repair, labels, trusted))
  )
}

spec fn lists_judged_members<P: Equal, T>(
  repair: Repair,
  labels: [P?],
  trusted: [Verdict<T>],
) -> Bool {
  every item in 0..labels.size {
    if repair.has_in_a_group(labels, item) and is_judged(trusted, item) {
      repair.staying.has(item) or repair.moving.has(item)
    }
  }
}

// Once a record is gone, a position may name another record. So in labels that have fewer items, a
// repair doesn't fit, is refused and changes nothing. A list skips it, by the law on lists below.
pub fn no_repair_is_made_in_fewer_items<P: Key + Copy, T: Key + Copy>(
  proposed: [P?],
  trusted: [Verdict<T>],
  limit: Size,
  rank: Size,
  edit labels: [P?],
  new_label: P,
) -> Bool {
  from new_label

  claim if succeeds and labels.size < proposed.size { result and labels == old labels }

  repair = compare(proposed, trusted).repairs(limit).get(rank) else return true
  fitted = repair.fits(labels)
  repair.apply(edit labels, new_label) catch e { return e is :groups_changed and not fitted }
  false
}

// Whether `later` is the same trusted set, with any number of new records that it doesn't cover.
spec fn has_only_new_records<T: Equal>(later: [Verdict<T>], trusted: [Verdict<T>]) -> Bool {
  later.size >= trusted.size and every item, verdict in later {
    if item < trusted.size { verdict == trusted[item] } else { verdict is :unjudged }
  }
}

// Applying a suggested repair changes the pair counts by exactly the amounts promised. It's applied
// here to any labels that accept it, which covers those that have changed or have new records.
pub fn repair_keeps_its_promise<P: Key + Copy, T: Key + Copy>(
  proposed: [P?],
  trusted: [Verdict<T>],
  limit: Size,
  rank: Size,
  edit labels: [P?],
  later_trusted: [Verdict<T>],
  new_label: P,
) -> Bool {
  from new_label

  claim if succeeds and has_only_new_records(later_trusted, trusted) { result }

  repairs = compare(proposed, trusted).repairs(limit)
  repair = repairs.get(rank) else return true
  before = compare(labels, later_trusted).pairs()
  repair.apply(edit labels, new_label)
  after = compare(labels, later_trusted).pairs()

  proof if has_only_new_records(later_trusted, trusted) {
    promise_is_the_change(repair, old labels, labels, later_trusted, trusted_leaders(trusted))
  }

  after == before.plus(repair.change)
}

// Any list at all gives the very labels and report that `fits` and `apply` give one by one. If
// those fail for want of a new label, it fails in the same way, and changes nothing.
pub fn list_is_applied_one_by_one<P: Key + Copy>(
  repairs: [Repair],
  edit labels: [P?],
  new_labels: [P],
  any_label: P,
) -> Bool {
  from new_labels

  claim result

  before = copy labels
  var expected = copy labels
  report = one_by_one(repairs, edit expected, new_labels, any_label) catch reason {
    _ = apply_all(repairs, edit labels, new_labels) catch e {
      return e == reason and labels == before
    }

    return false
  }

  applied = apply_all(repairs, edit labels, new_labels) catch _ { return false }
  applied == report and labels == expected
}

// `apply` is given `any_label` where it doesn't need a new one.
fn one_by_one<P: Key + Copy>(
  repairs: [Repair],
  edit labels: [P?],
  new_labels: [P],
  any_label: P,
) -> Applied fails ListRefused {
  from new_labels, any_label

  spec end = after_steps(repairs, old labels, new_labels)

  claim match end.refusal {
    some(:out_of_labels) => fails :out_of_labels
    some(:label_in_use) => fails :label_in_use
    none => succeeds and labels == end.labels and reports(result, end)
  }

  var applied = Applied { outcomes: [], change: PairCounts {} }, taken = 0
  for at, repair in repairs {
    invariant after_steps(repairs[..at], old labels, new_labels).is_at(labels, taken, applied)

    proof refusal_is_final(repairs, at + 1, old labels, new_labels)
    if not repair.fits(labels) {
      applied.outcomes.push(:skipped)
      continue
    }

    needs_label = repair.kind is :split
      or (labels[repair.staying[0]] is none and labels[repair.moving[0]] is none)
    label = if needs_label { new_labels.get(taken) else fail :out_of_labels } else { any_label }
    repair.apply(edit labels, label) catch _ { fail :label_in_use }
    taken += Int(needs_label)
    applied.outcomes.push(:made)
    applied.change = applied.change.plus(repair.change)
  }

  applied
}

// One of the repairs that were suggested for one of several proposals.
pub data Pick { proposal: Size, limit: Size, rank: Size }

// For any repairs that were suggested against one trusted set, in any order and for any labels, the
// pair counts change by exactly the total reported.
pub fn list_keeps_its_promise<P: Key + Copy, T: Key + Copy>(
  proposals: [List<P?>],
  trusted: [Verdict<T>],
  picks: [Pick],
  edit labels: [P?],
  later_trusted: [Verdict<T>],
  new_labels: [P],
) -> Bool {
  from new_labels

  claim if succeeds and has_only_new_records(later_trusted, trusted) { result }

  by_trust = trusted_leaders(trusted)
  var repairs = List<Repair>()
  for pick in picks {
    invariant every repair in repairs {
      repair.is_priced_by(by_trust) and repair.watches_judged_in(by_trust)
    }

    repairs.push(compare(proposals[pick.proposal], trusted).repairs(pick.limit)[pick.rank])
  }

  before = compare(labels, later_trusted).pairs()
  applied = apply_all(repairs, edit labels, new_labels)
  after = compare(labels, later_trusted).pairs()

  proof if has_only_new_records(later_trusted, trusted) {
    promises_add_up(repairs, old labels, new_labels, later_trusted, by_trust)
  }

  after == before.plus(applied.change)
}

// Make any merge or split at all, and count the errors before and after. If it helped, it's on the
// list, or the list has as good a split of that group, or is full of repairs that help as much.
pub fn no_better_repair_is_left_out<P: Key + Copy, T: Key + Copy>(
  edit proposed: [P?],
  trusted: [Verdict<T>],
  limit: Size,
  any_change: Repair,
  new_label: P,
) -> ProofOnly<Bool> {
  from new_label

  claim if succeeds { result }

  both = leaders_of(proposed, trusted)
  before = compare(proposed, trusted)
  repairs = before.repairs(limit)

  // Its sides may be any that list the whole of its groups, and what it promised doesn't matter.
  // With every item taken as judged, those are just the ones that `apply` accepts.
  every_item = Coverage.of(both.proposed.map(leader => some(leader)))
  staying = Side.of(any_change.staying, both.trusted)
  moving = Side.of(any_change.moving, both.trusted)
  rival = priced(any_change.kind, staying, moving, both.trusted, every_item)
  prove every item in 0..proposed.size { every_item.covers(item) }
  prove rival.watches_judged_in(both.trusted)
  rival.apply(edit proposed, new_label)
  gain = before.pairs().errors() - compare(proposed, trusted).pairs().errors()

  proof promise_is_the_change(rival, old proposed, proposed, trusted, both.trusted)
  proof whole_groups_fit(rival, old proposed, both)
  proof if limit > 0 { rival_is_outdone(rival, repairs, limit, both) }
  proof_only(is_outdone(rival, gain, repairs, limit))
}

// A split never moves an unjudged item, or a part that's larger than every part that stays.
pub fn split_keeps_its_largest_part<P: Key + Copy, T: Key + Copy>(
  proposed: [P?],
  trusted: [Verdict<T>],
  limit: Size,
  rank: Size,
) -> ProofOnly<Bool> {
  claim if succeeds { result }

  repair = compare(proposed, trusted).repairs(limit).get(rank) else return proof_only(true)
  if repair.kind is :merge { return proof_only(true) }
  both = leaders_of(proposed, trusted)
  proof parts_are_the_labels(repair, both, proposed, trusted)
  proof_only(keeps_largest_part(repair, proposed, trusted))
}

// Nobody is told that there's nothing to repair while some judged pair is wrong or missed.
pub fn any_error_gets_a_repair<P: Key + Copy, T: Key + Copy>(
  proposed: [P?],
  trusted: [Verdict<T>],
  limit: Int,
) -> Bool {
  require limit > 0
  claim if succeeds { result }

  comparison = compare(proposed, trusted)
  if not comparison.repairs(limit).is_empty() { return true }
  proof {
    empty_list_means_no_error(leaders_of(proposed, trusted), limit)
    no_pair_is_of_kind(proposed, trusted, true, false)
    no_pair_is_of_kind(proposed, trusted, false, true)
  }

  comparison.pairs().errors() == 0
}

// Correct rises by found less lost, and wrong rises by introduced less cleared.
pub fn changes_account_for_the_pair_counts<B: Key + Copy, A: Key + Copy, T: Key + Copy>(
  before: [B?],
  after: [A?],
  trusted: [Verdict<T>],
) -> Bool {
  require before.size == trusted.size, after.size == trusted.size
  claim succeeds and result

  (earlier, later) = (compare(before, trusted).pairs(), compare(after, trusted).pairs())
  tuning = compare_runs(before, after, trusted)
  proof {
    rise_is_gained_less_dropped(before, after, trusted, true, true, :found, :lost)
    rise_is_gained_less_dropped(before, after, trusted, true, false, :introduced, :cleared)
  }

  later.correct - earlier.correct == tuning.changes.found - tuning.changes.lost
    and later.wrong - earlier.wrong == tuning.changes.introduced - tuning.changes.cleared
}

// Renaming the groups in any of the three lists gives the very same Tuning. An item that's
// unassigned or alone may even be given a label of its own. The new names are numbers, which covers
// any two namings, since both can be renamed to the same numbers.
pub proof fn renaming_changes_no_tuning<B: Key + Copy, A: Key + Copy, T: Key + Copy>(
  before: [B?],
  after: [A?],
  trusted: [Verdict<T>],
  new_before: [Int?],
  new_after: [Int?],
  new_trusted: [Verdict<Int>],
) {
  spec size = trusted.size

  require before.size == size, after.size == size
  require new_before.size == size, new_after.size == size, new_trusted.size == size
  require every a in 0..size {
    every b in 0..size {
      together(before, a, b) == together(new_before, a, b)
        and together(after, a, b) == together(new_after, a, b)
        and belong_together(trusted, a, b) == belong_together(new_trusted, a, b)
    }
  }

  claim if compare_runs(before, after, trusted) returns tuning {
    if compare_runs(new_before, new_after, new_trusted) returns renamed {
      identical(tuning, renamed)
    }
  }

  prove leaders(before) == leaders(new_before)
  prove leaders(after) == leaders(new_after)
  prove trusted_leaders(trusted) == trusted_leaders(new_trusted)
}

// An item's trusted group is listed just if it has an item in a changed pair. Its entry has
// its items, its counts, its examples, and whether it was and is exact.
pub fn touched_groups_are_listed<B: Key + Copy, A: Key + Copy, T: Key + Copy>(
  before: [B?],
  after: [A?],
  trusted: [Verdict<T>],
  item: Int,
) -> Tuning {
  claim if succeeds { are_right_about(result.groups, before, after, trusted, item) }

  tuning = compare_runs(before, after, trusted)
  runs = runs_of(before, after, trusted)
  proof list_is_true_of_labels(tuning.groups, runs, before, after, trusted, item)
  tuning
}

// A trusted group's counts are what the totals drop by if its items are unjudged, as this item's
// group is in `fewer`. For a group that isn't listed, that's nothing.
pub fn group_counts_are_the_drop<B: Key + Copy, A: Key + Copy, T: Key + Copy>(
  before: [B?],
  after: [A?],
  trusted: [Verdict<T>],
  fewer: [Verdict<T>],
  item: Size,
  kind: ChangeKind,
) -> Bool {
  claim if succeeds and has_group_unjudged(fewer, trusted, item) { result }

  (all, rest) = (compare_runs(before, after, trusted), compare_runs(before, after, fewer))
  runs = runs_of(before, after, trusted)
  proof {
    list_is_true_of_labels(all.groups, runs, before, after, trusted, item)
    if has_group_unjudged(fewer, trusted, item) {
      totals_drop_by_group(before, after, trusted, fewer, item)
    }
  }

  drop = count_for(all.changes, kind) - count_for(rest.changes, kind)
  group = all.groups.first_where(each => each.items.has(item)) else return drop == 0
  drop == count_for(group.changes, kind)
}

// Dropping every unjudged item changes no count, margin or conclusion. A group's own counts are
// differences of totals, by the law above, so they're kept too.
pub fn unjudged_items_change_no_tuning<B: Key + Copy, A: Key + Copy, T: Key + Copy>(
  before: [B?],
  after: [A?],
  trusted: [Verdict<T>],
  kept_before: [B?],
  kept_after: [A?],
  kept_trusted: [Verdict<T>],
) -> ProofOnly<Bool> {
  spec kept = judged_items(trusted, trusted.size)

  proved require is_selection(kept_before, before, kept), is_selection(kept_after, after, kept)
  proved require is_selection(kept_trusted, trusted, kept)
  claim if succeeds { result }

  all = compare_runs(before, after, trusted)
  judged = compare_runs(kept_before, kept_after, kept_trusted)
  (runs, kept_runs) =
    (runs_of(before, after, trusted), runs_of(kept_before, kept_after, kept_trusted))
  proof {
    kept_labels_give_judged_selection(
      runs, before, after, trusted, kept_runs, kept_before, kept_after, kept_trusted,
    )
    totals_are_kept(runs, kept_runs, trusted)
    figure_is_kept(runs, kept_runs, trusted, :broken)
    figure_is_kept(runs, kept_runs, trusted, :mended)
    figure_is_kept(runs, kept_runs, trusted, :squares)
  }

  prove count_for(all.changes, :found) == count_for(judged.changes, :found)
  prove count_for(all.changes, :lost) == count_for(judged.changes, :lost)
  prove count_for(all.changes, :cleared) == count_for(judged.changes, :cleared)
  prove count_for(all.changes, :introduced) == count_for(judged.changes, :introduced)
  proof_only(identical(all, Tuning { ..judged, groups: all.groups }))
}
