// What a merge or a split gains, in terms of its sides' makeups. It's all proofs.
import ../../../labels { Leaders, leader_at, leaders_say }
import ../../../lemmas/counting { pairs_across }
import ../../../scores/overlaps { Overlap, Row }
import ./makeup { is_true_row, makeup, makeup_of, share, sum_by_overlaps, tallies }

// The pairs across two sides that belong together.
pub spec fn matches_between(left: [Int], right: [Int]) -> Int {
  left.sum(group => share(right, group))
}

// Joining two sides mends the pairs across them that belong together, and spoils the rest. Parting
// them gains the opposite.
pub spec fn join_gain(left: [Int], right: [Int]) -> Int {
  2 * matches_between(left, right) - left.size * right.size
}

// This is the count by which a repair is priced.
pub proof fn join_gain_counts_pairs(left: [Int], right: [Int], trusted: [Int?]) {
  claim join_gain(makeup(left, trusted), makeup(right, trusted))
    == pairs_across(left, right, (a, b) => leaders_say(trusted, a, b, true))
      - pairs_across(left, right, (a, b) => leaders_say(trusted, a, b, false))

  if left.last() is some(item) {
    join_gain_counts_pairs(left[..left.size - 1], right, trusted)
    share_counts_pairs(item, right, trusted)
  }
}

proof fn share_counts_pairs(item: Int, side: [Int], trusted: [Int?]) {
  spec matches = side.count(b => leaders_say(trusted, item, b, true))
  spec others = side.count(b => leaders_say(trusted, item, b, false))

  claim if leader_at(trusted, item) is some(group) {
    matches == share(makeup(side, trusted), group)
      and matches + others == makeup(side, trusted).size
  } else {
    matches == 0 and others == 0
  }

  if side.size > 0 { share_counts_pairs(item, side[..side.size - 1], trusted) }
}

pub proof fn join_gain_is_mutual(left: [Int], right: [Int]) {
  claim join_gain(left, right) == join_gain(right, left)
}

pub spec fn leaves(item: Int, leaving: Set<Int>, trusted: [Int?]) -> Bool {
  leader_at(trusted, item) is some(group) and leaving.has(group)
}

// A cut that keeps each trusted group whole spoils no pair, and mends every pair across it.
pub spec fn clean_cut_gain(whole: [Int], leaving: Set<Int>) -> Int {
  moved = whole.count(group => leaving.has(group))
  moved * (whole.size - moved)
}

// It gains as much whichever side leaves.
pub proof fn either_side_can_leave(whole: [Int], cut: Set<Int>, leaving: Set<Int>) {
  require identical(leaving, cut) or every group in whole { leaving.has(group) != cut.has(group) }
  claim clean_cut_gain(whole, leaving) == clean_cut_gain(whole, cut)

  if not identical(leaving, cut) {
    prove whole.count(group => leaving.has(group))
      == whole.size - whole.count(group => cut.has(group))
  }
}

pub proof fn clean_cut_parts_no_match(items: [Int], leaving: Set<Int>, trusted: [Int?]) {
  spec staying = makeup(items.filter(item => not leaves(item, leaving, trusted)), trusted)
  spec moving = makeup(items.filter(item => leaves(item, leaving, trusted)), trusted)

  claim -join_gain(staying, moving) == clean_cut_gain(makeup(items, trusted), leaving)

  clean_cut_sizes(items, leaving, trusted)
  prove every group in moving { leaving.has(group) }
}

proof fn clean_cut_sizes(items: [Int], leaving: Set<Int>, trusted: [Int?]) {
  spec staying = makeup(items.filter(item => not leaves(item, leaving, trusted)), trusted)
  spec moving = makeup(items.filter(item => leaves(item, leaving, trusted)), trusted)

  claim moving.size == makeup(items, trusted).count(group => leaving.has(group))
  claim staying.size + moving.size == makeup(items, trusted).size

  if items.size > 0 { clean_cut_sizes(items[..items.size - 1], leaving, trusted) }
}

pub proof fn picked_overlaps_leave(picked: [Overlap], whole: [Int], leaving: Set<Int>) {
  require picked.all_distinct(overlap => overlap.trusted_item)
  require every overlap in picked { overlap.size == share(whole, overlap.trusted_item) }
  require every group in whole {
    leaving.has(group) == picked.any(overlap => overlap.trusted_item == group)
  }

  claim whole.count(group => leaving.has(group)) == picked.sum(overlap => overlap.size)

  moving = whole.filter(group => leaving.has(group))

  sum_by_overlaps(picked, moving, _ => 1)
}

// The pairs across two rows that belong together.
pub spec fn row_matches(left: Row, right: Row) -> Int {
  left.overlaps.sum(overlap => overlap.size * size_in(right.overlaps, overlap.trusted_item))
}

pub spec fn size_in(overlaps: [Overlap], group: Int) -> Int {
  overlaps.sum(overlap => if overlap.trusted_item == group { overlap.size } else { 0 })
}

pub spec fn row_gain(left: Row, right: Row) -> Int {
  2 * row_matches(left, right) - left.size * right.size
}

pub proof fn row_gain_is_true(left: Row, right: Row, leaders: Leaders) {
  require is_true_row(left, leaders), is_true_row(right, leaders)
  claim row_gain(left, right)
    == join_gain(makeup_of(leaders, left.group), makeup_of(leaders, right.group))

  other = makeup_of(leaders, right.group)
  sum_by_overlaps(left.overlaps, makeup_of(leaders, left.group), group => share(other, group))
  prove every overlap in left.overlaps {
    size_in(right.overlaps, overlap.trusted_item) == share(other, overlap.trusted_item)
  } by {
    size_is_share(right.overlaps, other, overlap.trusted_item)
  }
}

pub proof fn size_is_share(overlaps: [Overlap], whole: [Int], group: Int) {
  require tallies(overlaps, whole)
  claim size_in(overlaps, group) == share(whole, group)
}
