// Why a repair's promise is just what applying it changes. It's all proofs.
import ../../labels { Verdict, is_judged, leaders_say }
import ../../lemmas/counting { pairs_across }
import ../../scores/pairs { is_judged_as, pairs_of_kind }
import ../lists/proofs/steps { after_steps, step_makes_all_or_nothing }
import ../repair { Repair }
import ./joining { join_moves_pairs, joins }

pub proof fn promise_is_the_change<P: Equal, T: Equal>(
  repair: Repair,
  before: [P?],
  after: [P?],
  trusted: [Verdict<T>],
  by_trust: [Int?],
) {
  require before.size == trusted.size, agree(by_trust, trusted)
  require repair.is_priced_by(by_trust),
    repair.watches_judged_in(by_trust),
    repair.turns(before, after)
  claim repair.change.correct
    == pairs_of_kind(after, trusted, true, true) - pairs_of_kind(before, trusted, true, true)
  claim repair.change.wrong
    == pairs_of_kind(after, trusted, true, false) - pairs_of_kind(before, trusted, true, false)
  claim repair.change.missed
    == pairs_of_kind(after, trusted, false, true) - pairs_of_kind(before, trusted, false, true)
  claim repair.change.apart
    == pairs_of_kind(after, trusted, false, false) - pairs_of_kind(before, trusted, false, false)

  (fine, coarse) = if repair.kind is :merge { (before, after) } else { (after, before) }
  judged_items_are_joined(repair, before, after, trusted, by_trust)
  join_moves_kind(fine, coarse, repair.staying, repair.moving, trusted, by_trust, true)
  join_moves_kind(fine, coarse, repair.staying, repair.moving, trusted, by_trust, false)
}

// The promises of the repairs that a list makes add up in the same way.
pub proof fn promises_add_up<P: Equal, T: Equal>(
  repairs: [Repair],
  before: [P?],
  new_labels: [P],
  trusted: [Verdict<T>],
  by_trust: [Int?],
) {
  spec end = after_steps(repairs, before, new_labels)

  require before.size == trusted.size, agree(by_trust, trusted)
  require every repair in repairs {
    repair.is_priced_by(by_trust) and repair.watches_judged_in(by_trust)
  }

  claim end.made.sum(repair => repair.change.correct)
    == pairs_of_kind(end.labels, trusted, true, true) - pairs_of_kind(before, trusted, true, true)
  claim end.made.sum(repair => repair.change.wrong)
    == pairs_of_kind(end.labels, trusted, true, false) - pairs_of_kind(before, trusted, true, false)
  claim end.made.sum(repair => repair.change.missed)
    == pairs_of_kind(end.labels, trusted, false, true) - pairs_of_kind(before, trusted, false, true)
  claim end.made.sum(repair => repair.change.apart)
    == pairs_of_kind(end.labels, trusted, false, false)
      - pairs_of_kind(before, trusted, false, false)

  if repairs.last() is some(last) {
    rest = repairs[..repairs.size - 1]
    promises_add_up(rest, before, new_labels, trusted, by_trust)
    earlier = after_steps(rest, before, new_labels)
    step_makes_all_or_nothing(earlier, last, new_labels)
    if end.made.size > earlier.made.size {
      promise_is_the_change(last, earlier.labels, end.labels, trusted, by_trust)
    }
  }
}

// A repair that fits has gained no judged item, so among those it only joins or parts its sides.
proof fn judged_items_are_joined<P: Equal, T: Equal>(
  repair: Repair,
  before: [P?],
  after: [P?],
  trusted: [Verdict<T>],
  by_trust: [Int?],
) {
  require before.size == trusted.size, agree(by_trust, trusted)
  require repair.watches_judged_in(by_trust), repair.turns(before, after)
  claim match repair.kind {
    :merge => joins(before, after, repair.staying, repair.moving, trusted)
    :split => joins(after, before, repair.staying, repair.moving, trusted)
  }

  prove every item in 0..trusted.size {
    is_judged(trusted, item) == leaders_say(by_trust, item, item, true)
  }
}

// Whether some leaders say of each pair what the verdicts do.
spec fn agree<T: Equal>(by_trust: [Int?], trusted: [Verdict<T>]) -> Bool {
  every a in 0..trusted.size {
    every b in 0..trusted.size {
      leaders_say(by_trust, a, b, true) == is_judged_as(trusted, a, b, true)
        and leaders_say(by_trust, a, b, false) == is_judged_as(trusted, a, b, false)
    }
  }
}

// This is `join_moves_pairs`, with the pairs across the join counted by their leaders.
proof fn join_moves_kind<P: Equal, T: Equal>(
  fine: [P?],
  coarse: [P?],
  left: [Int],
  right: [Int],
  trusted: [Verdict<T>],
  by_trust: [Int?],
  is_match: Bool,
) {
  spec moved = pairs_across(left, right, (a, b) => leaders_say(by_trust, a, b, is_match))

  require fine.size == trusted.size,
    agree(by_trust, trusted),
    joins(fine, coarse, left, right, trusted)

  claim pairs_of_kind(coarse, trusted, true, is_match)
    == pairs_of_kind(fine, trusted, true, is_match) + moved
  claim pairs_of_kind(coarse, trusted, false, is_match)
    == pairs_of_kind(fine, trusted, false, is_match) - moved

  join_moves_pairs(coarse, fine, left, right, trusted, true, is_match)
  join_moves_pairs(fine, coarse, left, right, trusted, false, is_match)
  prove every a in left {
    right.count(b => leaders_say(by_trust, a, b, is_match))
      == right.count(b => is_judged_as(trusted, a, b, is_match))
  } by {
    count_same(
      right,
      b => leaders_say(by_trust, a, b, is_match),
      b => is_judged_as(trusted, a, b, is_match),
    )
  }

  prove moved == pairs_across(left, right, (a, b) => is_judged_as(trusted, a, b, is_match))
}
