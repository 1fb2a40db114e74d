// What a merge or a split gains, in terms of its sides' makeups. It's all proofs.
import ./crossing { pairs_across }
import ./labels { leader_at, leaders_say }
import ./makeup { makeup, share }

// The pairs across two sides that belong together.
pub spec fn matches_between(left: [Int], right: [Int]) -> Int {
  left.sum(group => share(right, group))
}

// Joining two sides mends the pairs across them that belong together, and spoils the rest. Parting
// them gains the opposite.
pub spec fn join_gain(left: [Int], right: [Int]) -> Int {
  2 * matches_between(left, right) - left.size * right.size
}

// This is the count by which a repair is priced.
pub proof fn join_gain_counts_pairs(left: [Int], right: [Int], trusted: [Int?]) {
  claim join_gain(makeup(left, trusted), makeup(right, trusted))
    == pairs_across(left, right, (a, b) => leaders_say(trusted, a, b, true))
      - pairs_across(left, right, (a, b) => leaders_say(trusted, a, b, false))

  if left.last() is some(item) {
    join_gain_counts_pairs(left[..left.size - 1], right, trusted)
    share_counts_pairs(item, right, trusted)
  }
}

proof fn share_counts_pairs(item: Int, side: [Int], trusted: [Int?]) {
  spec matches = side.count(b => leaders_say(trusted, item, b, true))
  spec others = side.count(b => leaders_say(trusted, item, b, false))

  claim if leader_at(trusted, item) is some(group) {
    matches == share(makeup(side, trusted), group)
      and matches + others == makeup(side, trusted).size
  } else {
    matches == 0 and others == 0
  }

  if side.size > 0 { share_counts_pairs(item, side[..side.size - 1], trusted) }
}

pub proof fn join_gain_is_mutual(left: [Int], right: [Int]) {
  claim join_gain(left, right) == join_gain(right, left)

  sum_by_rows_or_columns(
    left,
    right,
    (a, b) => Int(a == b),
    a => share(right, a),
    b => share(left, b),
  )
}

pub spec fn leaves(item: Int, leaving: Set<Int>, trusted: [Int?]) -> Bool {
  leader_at(trusted, item) is some(group) and leaving.has(group)
}

// A cut that keeps each trusted group whole spoils no pair, and mends every pair across it.
pub spec fn clean_cut_gain(whole: [Int], leaving: Set<Int>) -> Int {
  moved = whole.count(group => leaving.has(group))
  moved * (whole.size - moved)
}

pub proof fn clean_cut_parts_no_match(items: [Int], leaving: Set<Int>, trusted: [Int?]) {
  spec staying = makeup(items.filter(item => not leaves(item, leaving, trusted)), trusted)
  spec moving = makeup(items.filter(item => leaves(item, leaving, trusted)), trusted)

  claim -join_gain(staying, moving) == clean_cut_gain(makeup(items, trusted), leaving)

  clean_cut_sizes(items, leaving, trusted)
  prove every group in moving { leaving.has(group) }
  prove every group in staying { share(moving, group) == 0 }
  prove matches_between(staying, moving) == 0
}

proof fn clean_cut_sizes(items: [Int], leaving: Set<Int>, trusted: [Int?]) {
  spec staying = makeup(items.filter(item => not leaves(item, leaving, trusted)), trusted)
  spec moving = makeup(items.filter(item => leaves(item, leaving, trusted)), trusted)

  claim moving.size == makeup(items, trusted).count(group => leaving.has(group))
  claim staying.size + moving.size == makeup(items, trusted).size

  if items.size > 0 { clean_cut_sizes(items[..items.size - 1], leaving, trusted) }
}
