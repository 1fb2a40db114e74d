// What the list of touched groups says about the labels themselves. It's all proofs.
import ../../labels { Verdict, belong_together, is_judged, is_rising, leader_at, together }
import ../../lemmas/counting { pairs_add, pairs_none, pairs_same, pairs_where }
import ../changes { ChangeKind, Runs, count_for, is_changed, pairs_changed }
import ../examples { example_for }
import ../touched { TouchedGroup, are_all_touched, first_item, is_true_of }
import ./around { count_around, leads_exact_group, led_by, touches }

// The pairs that changed in this way, and have at least one item in this item's trusted group.
pub spec fn changed_around<B: Equal, A: Equal, T: Equal>(
  before: [B?],
  after: [A?],
  trusted: [Verdict<T>],
  kind: ChangeKind,
  item: Int,
) -> Int {
  pairs_where(
    trusted.size,
    (a, b) => is_changed(before, after, trusted, kind, a, b) and reaches(trusted, item, a, b),
  )
}

spec fn reaches<T: Equal>(trusted: [Verdict<T>], item: Int, a: Int, b: Int) -> Bool {
  belong_together(trusted, item, a) or belong_together(trusted, item, b)
}

// Whether one proposed group holds all of this item's trusted group, and no other judged item.
spec fn is_exact_in<P: Equal, T: Equal>(proposed: [P?], trusted: [Verdict<T>], item: Int) -> Bool {
  every other in 0..trusted.size {
    not is_judged(trusted, other)
      or together(proposed, item, other) == belong_together(trusted, item, other)
  }
}

// Whether an entry is right about this item's trusted group.
pub spec fn describes<B: Equal, A: Equal, T: Equal>(
  group: TouchedGroup,
  before: [B?],
  after: [A?],
  trusted: [Verdict<T>],
  item: Int,
) -> Bool {
  is_rising(group.items)
    and (every other: Int {
      group.items.has(other) == belong_together(trusted, item, other)
    })
    and (every kind: ChangeKind {
      count_for(group.changes, kind) == changed_around(before, after, trusted, kind, item)
    })
    and (every kind: ChangeKind {
      if example_for(group.examples, kind) is some((a, b)) {
        count_for(group.changes, kind) > 0
          and a < b
          and is_changed(before, after, trusted, kind, a, b)
          and reaches(trusted, item, a, b)
      } else {
        count_for(group.changes, kind) == 0
      }
    })
    and group.was_exact == is_exact_in(before, trusted, item)
    and group.is_exact == is_exact_in(after, trusted, item)
}

// Whether this item's trusted group is listed just if it's in a changed pair, and is described
// rightly.
pub spec fn are_right_about<B: Equal, A: Equal, T: Equal>(
  groups: [TouchedGroup],
  before: [B?],
  after: [A?],
  trusted: [Verdict<T>],
  item: Int,
) -> Bool {
  is_listed = any group in groups { group.items.has(item) }
  is_listed == (any kind: ChangeKind { changed_around(before, after, trusted, kind, item) != 0 })
    and every group in groups {
      not group.items.has(item) or describes(group, before, after, trusted, item)
    }
}

pub proof fn list_is_true_of_labels<B: Equal, A: Equal, T: Equal>(
  groups: [TouchedGroup],
  runs: Runs,
  before: [B?],
  after: [A?],
  trusted: [Verdict<T>],
  item: Int,
) {
  require runs.stand_for(before, after, trusted), are_all_touched(groups, runs, trusted.size)
  claim are_right_about(groups, before, after, trusted, item)

  if leader_at(runs.trusted, item) is some(leader) {
    leader_stands_for_group(runs, before, after, trusted, item, leader)
    prove every group in groups {
      if first_item(group) == leader { describes(group, before, after, trusted, item) }
    } by {
      prove is_true_of(group, runs)
      prove group.items == led_by(runs.trusted, leader, trusted.size)
    }
  } else {
    prove every kind: ChangeKind { changed_around(before, after, trusted, kind, item) == 0 } by {
      pairs_none(
        trusted.size,
        (a, b) => is_changed(before, after, trusted, kind, a, b) and reaches(trusted, item, a, b),
      )
    }
  }
}

proof fn leader_stands_for_group<B: Equal, A: Equal, T: Equal>(
  runs: Runs,
  before: [B?],
  after: [A?],
  trusted: [Verdict<T>],
  item: Int,
  leader: Int,
) {
  require runs.stand_for(before, after, trusted), leader_at(runs.trusted, item) == leader

  claim every other in 0..trusted.size {
    (runs.trusted[other] == leader) == belong_together(trusted, item, other)
      and (runs.trusted[other] is not none) == is_judged(trusted, other)
  }

  claim every kind: ChangeKind {
    count_around(runs, kind, leader) == changed_around(before, after, trusted, kind, item)
  } by {
    pairs_same(
      trusted.size,
      (a, b) => touches(runs, kind, leader, a, b),
      (a, b) => is_changed(before, after, trusted, kind, a, b) and reaches(trusted, item, a, b),
    )
  }

  claim leads_exact_group(runs.before, runs.trusted, leader) == is_exact_in(before, trusted, item)

  claim leads_exact_group(runs.after, runs.trusted, leader) == is_exact_in(after, trusted, item)
}

// Whether `fewer` is `trusted` with this item's group unjudged.
pub spec fn has_group_unjudged<T: Equal>(
  fewer: [Verdict<T>],
  trusted: [Verdict<T>],
  item: Int,
) -> Bool {
  fewer.size == trusted.size and every other, verdict in fewer {
    if belong_together(trusted, item, other) {
      verdict is :unjudged
    } else {
      verdict == trusted[other]
    }
  }
}

pub proof fn totals_drop_by_group<B: Equal, A: Equal, T: Equal>(
  before: [B?],
  after: [A?],
  trusted: [Verdict<T>],
  fewer: [Verdict<T>],
  item: Int,
) {
  require has_group_unjudged(fewer, trusted, item)
  claim every kind: ChangeKind {
    pairs_changed(before, after, trusted, kind)
      == pairs_changed(before, after, fewer, kind)
        + changed_around(before, after, trusted, kind, item)
  } by {
    pairs_add(
      trusted.size,
      (a, b) => is_changed(before, after, trusted, kind, a, b),
      (a, b) => is_changed(before, after, fewer, kind, a, b),
      (a, b) => is_changed(before, after, trusted, kind, a, b) and reaches(trusted, item, a, b),
    )
  }
}
