// Laws about several calls. This file is only here for its proofs, and users can't import it.
import ./core/labels { Leaders, belong_together, leaders, together, trusted_leaders }
import ./core/overlaps { are_shared_by, cells_by, overlaps_of_cells_are_shared }
import ./core/pairs { is_judged_as, pairs_none, pairs_of_kind }
import ./core/promise { promise_is_the_change }
import ./regroup { Overlap, Verdict, compare }

// A generic law is proved for all of its inputs, but only at the types that some call gives it.
// These calls give every law each mix of texts and whole numbers, and their values don't matter.
pub fn laws_hold_for_texts_and_numbers() {
  laws_hold_for<Text, Text>("")
  laws_hold_for<Text, Int>("")
  laws_hold_for<Int, Text>(0)
  laws_hold_for<Int, Int>(0)
}

fn laws_hold_for<P: Key + Copy, T: Key + Copy>(label: P) {
  var proposed = List<P?>(), trusted = List<Verdict<T>>()
  proof renaming_changes_nothing<P, T, Int, Int>(proposed, trusted, [], [])
  proof unassigned_items_match_nothing(proposed, trusted)
  _ = overlaps_count_the_labels(proposed, trusted)
  _ = fresh_repair_is_accepted(edit proposed, trusted, 0, 0, label)
  _ = repair_keeps_its_promise([], trusted, 0, 0, edit proposed, label)
}

// Renaming the groups gives the very same Comparison. Every score and repair is worked out from
// that alone. An unassigned item may even be given a label of its own.
pub proof fn renaming_changes_nothing<P: Key + Copy, T: Key + Copy, NewP: Key + Copy, NewT: Key + Copy>(
  proposed: [P?],
  trusted: [Verdict<T>],
  new_proposed: [NewP?],
  new_trusted: [Verdict<NewT>],
) {
  spec size = proposed.size

  require trusted.size == size, new_proposed.size == size, new_trusted.size == size
  require every a in 0..size {
    every b in 0..size {
      together(proposed, a, b) == together(new_proposed, a, b)
        and belong_together(trusted, a, b) == belong_together(new_trusted, a, b)
    }
  }

  claim identical(compare(proposed, trusted), compare(new_proposed, new_trusted))

  prove leaders(proposed) == leaders(new_proposed)
  prove trusted_leaders(trusted) == trusted_leaders(new_trusted)
}

// Leaving every item unassigned proposes no match, however many items there are.
pub proof fn unassigned_items_match_nothing<P: Key + Copy, T: Key + Copy>(
  proposed: [P?],
  trusted: [Verdict<T>],
) {
  require proposed.size == trusted.size, every label in proposed { label is none }

  claim compare(proposed, trusted).pairs().correct == 0
  claim compare(proposed, trusted).pairs().wrong == 0

  size = proposed.size
  pairs_none(size, (a, b) => together(proposed, a, b) and is_judged_as(trusted, a, b, true))
  pairs_none(size, (a, b) => together(proposed, a, b) and is_judged_as(trusted, a, b, false))
  prove pairs_of_kind(proposed, trusted, true, true) == 0
  prove pairs_of_kind(proposed, trusted, true, false) == 0
}

// Each overlap's size is the number of items that its two groups share, and each judged item is in
// just one overlap.
pub fn overlaps_count_the_labels<P: Key + Copy, T: Key + Copy>(
  proposed: [P?],
  trusted: [Verdict<T>],
) -> List<Overlap> {
  claim if succeeds { are_shared_by(result, proposed, trusted) }

  overlaps = compare(proposed, trusted).overlaps()
  spec cells = cells_by(Leaders { proposed: leaders(proposed), trusted: trusted_leaders(trusted) })
  proof overlaps_of_cells_are_shared(overlaps, cells, proposed, trusted)
  overlaps
}

// The labels that a repair was suggested for accept it, given a new label that isn't in use.
pub fn fresh_repair_is_accepted<P: Key + Copy, T: Key + Copy>(
  edit proposed: [P?],
  trusted: [Verdict<T>],
  limit: Size,
  rank: Size,
  new_label: P,
) -> Bool {
  from new_label

  require proposed.size == trusted.size, every label in proposed { label != new_label }
  claim succeeds and result

  repair = compare(proposed, trusted).repairs(limit).get(rank) else return true
  fitted = repair.fits(proposed)
  repair.apply(edit proposed, new_label)
  fitted
}

// Applying a suggested repair changes the pair counts by exactly the amounts promised. It's applied
// here to any labels that accept it, which covers those that other repairs have changed.
pub fn repair_keeps_its_promise<P: Key + Copy, T: Key + Copy>(
  proposed: [P?],
  trusted: [Verdict<T>],
  limit: Size,
  rank: Size,
  edit labels: [P?],
  new_label: P,
) -> Bool {
  from new_label

  claim if succeeds { result }

  repairs = compare(proposed, trusted).repairs(limit)
  repair = repairs.get(rank) else return true
  before = compare(labels, trusted).pairs()
  repair.apply(edit labels, new_label)
  after = compare(labels, trusted).pairs()

  proof promise_is_the_change(repair, old labels, labels, trusted, trusted_leaders(trusted))
  after == before.plus(repair.change)
}
