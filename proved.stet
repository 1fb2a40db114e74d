// Laws about several calls. This file is only here for its proofs, and users can't import it.
import ./core/labels { belong_together, leaders, together, trusted_leaders }
import ./core/promise { promise_is_the_change }
import ./regroup { Verdict, compare }

// Renaming the groups, here from texts to numbers, gives the very same Comparison. Every score and
// repair is worked out from that alone. An unassigned item may even be given a label of its own.
pub proof fn renaming_changes_nothing(
  proposed: [Text?],
  trusted: [Verdict<Text>],
  new_proposed: [Int?],
  new_trusted: [Verdict<Int>],
) {
  spec size = proposed.size

  require trusted.size == size, new_proposed.size == size, new_trusted.size == size
  require every a in 0..size {
    every b in 0..size {
      together(proposed, a, b) == together(new_proposed, a, b)
        and belong_together(trusted, a, b) == belong_together(new_trusted, a, b)
    }
  }

  claim identical(compare(proposed, trusted), compare(new_proposed, new_trusted))

  prove leaders(proposed) == leaders(new_proposed)
  prove trusted_leaders(trusted) == trusted_leaders(new_trusted)
}

// Leaving every item unassigned proposes no match, however many items there are.
pub proof fn unassigned_items_match_nothing(proposed: [Text?], trusted: [Verdict<Text>]) {
  require proposed.size == trusted.size, every label in proposed { label is none }

  claim compare(proposed, trusted).pairs().correct == 0
  claim compare(proposed, trusted).pairs().wrong == 0
}

// Applying a suggested repair changes the pair counts by exactly the amounts promised. It's applied
// here to any labels that accept it, which covers those that other repairs have changed.
pub fn repair_keeps_its_promise(
  proposed: [Text?],
  trusted: [Verdict<Text>],
  limit: Size,
  rank: Size,
  edit labels: [Text?],
  new_label: Text,
) -> Bool {
  claim if succeeds { result }

  repairs = compare(proposed, trusted).repairs(limit)
  repair = repairs.get(rank) else return true
  before = compare(labels, trusted).pairs()
  repair.apply(edit labels, new_label)
  after = compare(labels, trusted).pairs()

  proof promise_is_the_change(repair, old labels, labels, trusted, trusted_leaders(trusted))
  after == before.plus(repair.change)
}
