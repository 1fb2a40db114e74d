// Why no merge or split at all, suggested or not, beats a list of repairs. The searches prove that
// of makeups, and this carries it over to items. It's all proofs.
import ../../../labels { Leaders, is_rising }
import ../../repair { Repair }
import ../ranking { entries_of, groups_of }
import ../shortlist { answer_for, answer_for_all, are_ranked, bar_of, gains_at_most }
import ./gains { join_gain_counts_pairs, join_gain_is_mutual }
import ./makeup { makeup }

// Whether a change with this gain has no claim to be on the list: it doesn't help, or the list is
// full of repairs that help as much, or one of them does as well for the same groups.
pub spec fn is_outdone(rival: Repair, gain: Int, repairs: [Repair], limit: Int) -> Bool {
  gain <= 0
    or (repairs.size == limit and repairs.all(repair => repair.errors_mended() >= gain))
    or repairs.any(repair => repair.errors_mended() >= gain and are_to_same_groups(repair, rival))
}

pub spec fn are_to_same_groups(a: Repair, b: Repair) -> Bool {
  a.kind == b.kind
    and (every item in items_of(a) { items_of(b).has(item) })
    and every item in items_of(b) { items_of(a).has(item) }
}

spec fn items_of(repair: Repair) -> [Int] { repair.staying.value + repair.moving.value }

pub proof fn rival_is_outdone(rival: Repair, repairs: [Repair], limit: Int, leaders: Leaders) {
  spec entries = entries_of(repairs, leaders)

  require rival.has_groups_in(leaders.as_labels()), rival.is_priced_by(leaders.trusted)
  require every repair in repairs { repair.has_groups_in(leaders.as_labels()) }
  require are_ranked(entries, limit), answer_for_all(entries, limit, leaders)

  claim is_outdone(rival, rival.errors_mended(), repairs, limit)

  groups = groups_of(rival, leaders)
  prove answer_for(entries, groups, limit, leaders)
  rival_gains_at_most(rival, leaders, bar_of(entries, limit))
  prove every at, repair in repairs {
    if entries[at].groups == groups and gains_at_most(leaders, groups, entries[at].gain) {
      repair.errors_mended() >= rival.errors_mended() and are_to_same_groups(repair, rival)
    }
  } by {
    groups_say_what_changes(repair, leaders)
    groups_say_what_changes(rival, leaders)
  }
}

pub proof fn groups_say_what_changes(repair: Repair, leaders: Leaders) {
  spec groups = groups_of(repair, leaders)

  require repair.has_groups_in(leaders.as_labels())

  claim (repair.kind is :split) == (groups.0 == groups.1)
  claim every item in items_of(repair) { 0 <= item < leaders.proposed.size }
  claim every item, group in leaders.proposed {
    items_of(repair).has(item) == (group == groups.0 or group == groups.1)
  }
}

proof fn rival_gains_at_most(rival: Repair, leaders: Leaders, most: Int) {
  require rival.has_groups_in(leaders.as_labels()), rival.is_priced_by(leaders.trusted)
  claim if gains_at_most(leaders, groups_of(rival, leaders), most) { rival.errors_mended() <= most }

  (a, b) = (leaders.proposed[rival.staying[0]], leaders.proposed[rival.moving[0]])
  (left, right) = (makeup(rival.staying, leaders.trusted), makeup(rival.moving, leaders.trusted))
  groups_say_what_changes(rival, leaders)
  join_gain_counts_pairs(rival.staying, rival.moving, leaders.trusted)
  if rival.kind is :merge {
    same_items(rival.staying, leaders.members(a))
    same_items(rival.moving, leaders.members(b))
    join_gain_is_mutual(left, right)
  } else {
    sides_make_up_whole(rival.staying, rival.moving, leaders.members(a), leaders.trusted)
  }
}

proof fn same_items(a: [Int], b: [Int]) {
  require is_rising(a),
    is_rising(b),
    every item in a { b.has(item) },
    every item in b { a.has(item) }
  claim a == b
}

proof fn sides_make_up_whole(left: [Int], right: [Int], whole: [Int], trusted: [Int?]) {
  require is_rising(left), is_rising(right), is_rising(whole)
  require every item in left { whole.has(item) }, every item in right { whole.has(item) }
  require every item in whole { left.has(item) != right.has(item) }
  claim is_permutation(makeup(left, trusted) + makeup(right, trusted), makeup(whole, trusted))

  same_items(left, whole.filter(item => left.has(item)))
  same_items(right, whole.filter(item => not left.has(item)))
  filters_make_up_whole(whole, left, trusted)
}

proof fn filters_make_up_whole(whole: [Int], chosen: [Int], trusted: [Int?]) {
  spec left = makeup(whole.filter(item => chosen.has(item)), trusted)
  spec right = makeup(whole.filter(item => not chosen.has(item)), trusted)

  claim is_permutation(left + right, makeup(whole, trusted))

  if whole.size > 0 {
    filters_make_up_whole(whole[..whole.size - 1], chosen, trusted)
  }
}
