// Why a proposal that has an error always has a repair that helps. It's all proofs.
import ../../../labels { Leaders, leader_at }
import ../shortlist { answer_for_all, both, gains_at_most }
import ./cuts { Cut, cut_gains_at_most }
import ./gains { join_gain, join_gain_is_mutual, matches_between }
import ./makeup { makeup_of, share }

// If an empty list leaves out nothing, the two sides agree on every pair of judged items.
pub proof fn empty_list_means_no_error(leaders: Leaders, limit: Int) {
  require answer_for_all([], limit, leaders)
  claim every a, x in leaders.trusted {
    every b, y in leaders.trusted {
      x is none or y is none or (leaders.proposed[a] == leaders.proposed[b]) == (x == y)
    }
  } by {
    pair_is_right(leaders, a, b, limit)
  }
}

proof fn pair_is_right(leaders: Leaders, a: Int, b: Int, limit: Int) {
  require answer_for_all([], limit, leaders)
  require leader_at(leaders.trusted, a) is not none, leader_at(leaders.trusted, b) is not none
  claim (leaders.proposed[a] == leaders.proposed[b]) == (leaders.trusted[a] == leaders.trusted[b])

  (first, second) = (leaders.proposed[a], leaders.proposed[b])
  (left, right) = (makeup_of(leaders, first), makeup_of(leaders, second))
  group_is_pure(leaders, a, limit)
  if first != second and leaders.trusted[a] == leaders.trusted[b] {
    join_gain_is_mutual(left, right)
    pure_merge_helps(left, right, left[0])
  }
}

// Otherwise it would help to cut off the items that belong with this one.
proof fn group_is_pure(leaders: Leaders, item: Int, limit: Int) {
  spec whole = makeup_of(leaders, leaders.proposed[item])

  require answer_for_all([], limit, leaders), leader_at(leaders.trusted, item) is not none

  claim whole.size > 0 and every group in whole { leaders.trusted[item] == group }

  (group, mine) = (leaders.proposed[item], leaders.trusted[item] else 0)
  cut = Cut { left: whole.filter(each => each == mine), right: whole.filter(each => each != mine) }
  prove leaders.members(group).has(item) and whole.has(mine)
  unfold gains_at_most(leaders, both(group, group), 0)
  cut_gains_at_most(cut, whole, 0)
  prove every each in cut.left { share(cut.right, each) == 0 }
  prove matches_between(cut.left, cut.right) == 0
  prove cut.left.size > 0 and cut.right.size == 0
}

proof fn pure_merge_helps(left: [Int], right: [Int], group: Int) {
  require left.size > 0, right.size > 0, every each in left + right { each == group }
  claim join_gain(left, right) > 0
}
