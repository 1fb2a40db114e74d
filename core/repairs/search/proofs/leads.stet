// Why a merge's gain is limited by its sides' leads. It's all proofs.
import ./gains { join_gain, join_gain_is_mutual, matches_between }
import ./makeup { share }

// A trusted group's share of a makeup, less the other items. It's above 0 only for a majority.
pub spec fn lead_in(whole: [Int], group: Int) -> Int { 2 * share(whole, group) - whole.size }

pub spec fn has_no_majority(whole: [Int]) -> Bool {
  every group in whole { lead_in(whole, group) <= 0 }
}

pub proof fn leads_limit_gain(left: [Int], right: [Int], group: Int) {
  claim join_gain(left, right) <= lead_in(left, group) * lead_in(right, group)

  others_match_only_others(left, right, group)
}

proof fn others_match_only_others(left: [Int], right: [Int], group: Int) {
  spec mine = share(left, group)
  spec theirs = share(right, group)

  claim matches_between(left, right) <= mine * theirs + (left.size - mine) * (right.size - theirs)

  if left.last() is some(last) {
    others_match_only_others(left[..left.size - 1], right, group)
  }
}

pub proof fn merge_needs_a_majority(left: [Int], right: [Int]) {
  require has_no_majority(right)
  claim join_gain(left, right) <= 0 and join_gain(right, left) <= 0

  join_gain_is_mutual(left, right)
  if left.last() is some(last) {
    merge_needs_a_majority(left[..left.size - 1], right)
    prove 2 * share(right, last) <= right.size
  }
}

pub proof fn merge_needs_the_same_majority(left: [Int], right: [Int], mine: Int, theirs: Int) {
  require mine != theirs, lead_in(left, mine) > 0, lead_in(right, theirs) > 0
  claim join_gain(left, right) <= 0

  leads_limit_gain(left, right, mine)
}
