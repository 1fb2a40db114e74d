// Searches the table for the repairs that help most, and then finds the items that they involve.
import ../../labels { Leaders, is_rising }
import ../../scores/overlaps { Table, cells_by, rows_of }
import ../coverage { Coverage }
import ../repair { Repair, is_made_from, priced }
import ../sides { Side, part_among }
import ./merges { offer_merges }
import ./proofs/gains {
  clean_cut_gain, clean_cut_parts_no_match, either_side_can_leave, join_gain,
  join_gain_counts_pairs, join_gain_is_mutual, leaves,
}
import ./proofs/makeup { makeup, makeup_of, rows_are_true }
import ./proofs/parts { keeps_largest_part_by }
import ./shortlist {
  Entry, Plan, Shortlist, answer_for_all, are_ranked, both, gains_at_most, skipping_settles,
}
import ./splits { offer_splits }

// The table was made from these leaders.
pub fn best_repairs(table: Table, leaders: Leaders, limit: Int) -> List<Repair> {
  proved require table.has_sizes_of(cells_by(leaders), leaders.proposed.size)
  claim every repair in result { repair.is_priced_by(leaders.trusted) }
  claim every repair in result { repair.knows_items_in(leaders.trusted) }
  claim every repair in result { repair.has_groups_in(leaders.as_labels()) }
  claim every repair in result {
    repair.kind is :merge or keeps_largest_part_by(repair, leaders)
  }

  claim are_ranked(entries_of(result, leaders), limit)
  claim if limit > 0 { answer_for_all(entries_of(result, leaders), limit, leaders) }

  if limit == 0 { return [] }
  plans = best_plans(table, leaders, limit)
  sides = sides_of(members_of(plans, leaders), leaders)
  coverage = Coverage.of(leaders.trusted)
  repairs = plans.map(plan => repair_for(plan, sides, leaders, coverage))
  prove entries_of(repairs, leaders) == plans.map(plan => plan.entry_in(leaders))
  repairs
}

fn best_plans(table: Table, leaders: Leaders, limit: Int) -> List<Plan> {
  proved require table.has_sizes_of(cells_by(leaders), leaders.proposed.size)
  claim are_ranked(result.map(plan => plan.entry_in(leaders)), limit)
  claim answer_for_all(result.map(plan => plan.entry_in(leaders)), limit, leaders)

  overlaps = table.overlap_list()
  rows = rows_of(overlaps)
  proof rows_are_true(rows, overlaps, leaders)
  var best = Shortlist.new(limit, proof_only(leaders))
  offer_splits(rows, edit best)
  offer_merges(rows, edit best)
  prove every a in leaders.proposed {
    every b in leaders.proposed { best.has_settled(both(a, b)) }
  } by {
    if makeup_of(leaders, a).size == 0 or makeup_of(leaders, b).size == 0 {
      unjudged_groups_gain_nothing(a, b, leaders)
      skipping_settles(best, both(a, b), 0)
    }
  }

  best.best_first()
}

// The items of each proposed group that some plan changes.
fn members_of(plans: [Plan], leaders: Leaders) -> Map<Int, List<Int>> {
  claim every plan in plans { result.has(plan.groups().0) and result.has(plan.groups().1) }
  claim every group, items in result { items == leaders.members(group) }

  var members = Map<Int, List<Int>>()
  for plan in plans {
    match plan {
      :merge(a, b) => for group in [a, b] { members[group] = [] }
      :split(group, _) => members[group] = []
    }
  }

  for item, group in leaders.proposed {
    invariant every leader, items in members {
      items == range_list(0, item).filter(done => leaders.proposed.get(done) == leader)
    }

    if edit members.get(group) is some(items) { items.push(item) }
  }

  members
}

fn sides_of(members: Map<Int, List<Int>>, leaders: Leaders) -> Map<Int, Side> {
  proved require every group, items in members { items == leaders.members(group) }
  claim every group, _ in members { result.has(group) }
  claim are_groups_in(result, leaders)

  var sides = Map<Int, Side>()
  for group, items in members { sides[group] = Side.of(items, leaders.trusted) }
  sides
}

spec fn are_groups_in(sides: Map<Int, Side>, leaders: Leaders) -> Bool {
  every group, side in sides {
    side.items.value == leaders.members(group) and side.is_counted_by(leaders.trusted)
  }
}

fn repair_for(plan: Plan, sides: Map<Int, Side>, leaders: Leaders, coverage: Coverage) -> Repair {
  proved require are_groups_in(sides, leaders)
  claim is_made_from(result, leaders.trusted, coverage)
  claim result.has_groups_in(leaders.as_labels())
  claim result.kind is :merge or keeps_largest_part_by(result, leaders)
  claim entry_of(result, leaders) == plan.entry_in(leaders)

  match plan {
    :merge(a, b) => merge_of(sides[a], sides[b], leaders.trusted, coverage)
    :split(group, cut) => {
      split = split_along(cut, sides[group], leaders, coverage)
      proof split_has_group(split, group, leaders)
      split
    }
  }
}

fn merge_of(a: Side, b: Side, trusted: [Int?], coverage: Coverage) -> Repair {
  proved require is_rising(a.items), is_rising(b.items)
  proved require a.is_counted_by(trusted), b.is_counted_by(trusted)
  claim result.is_merge_of(a.items, b.items) and is_made_from(result, trusted, coverage)
  claim result.errors_mended() == join_gain(makeup(a.items, trusted), makeup(b.items, trusted))

  a_stays = a.items.size >= b.items.size
  larger = if a_stays { a } else { b }
  smaller = if a_stays { b } else { a }
  proof join_gain_is_mutual(makeup(a.items, trusted), makeup(b.items, trusted))
  proof join_gain_counts_pairs(larger.items, smaller.items, trusted)
  priced(:merge, larger, smaller, trusted, coverage)
}

fn split_along(cut: Set<Int>, group: Side, leaders: Leaders, coverage: Coverage) -> Repair {
  spec whole = makeup(group.items, leaders.trusted)

  proved require is_rising(group.items), group.is_counted_by(leaders.trusted)
  proved require every item in group.items {
    group.items.value == leaders.members(leaders.proposed.get(item) else -1)
  }

  claim result.is_split_of(group.items) and is_made_from(result, leaders.trusted, coverage)
  claim result.errors_mended() == clean_cut_gain(whole, cut)
  claim keeps_largest_part_by(result, leaders)

  leaving = group.groups_leaving(cut, leaders)
  proof either_side_can_leave(whole, cut, leaving)
  split = split_of(group.items, leaving, leaders.trusted, coverage)
  prove group.items.has(split.staying[0])
    and part_among(group.items, split.staying[0], leaders) >= 0
  prove every item in split.moving {
    any other in split.staying {
      part_among(group.items, other, leaders) >= part_among(group.items, item, leaders)
    }
  }

  split
}

fn split_of(items: [Int], leaving: Set<Int>, trusted: [Int?], coverage: Coverage) -> Repair {
  proved require is_rising(items)
  claim result.is_split_of(items) and is_made_from(result, trusted, coverage)
  claim result.errors_mended() == clean_cut_gain(makeup(items, trusted), leaving)
  claim every item in items { result.moving.has(item) == leaves(item, leaving, trusted) }

  var staying = List<Int>(), moving = List<Int>()
  for at, item in items {
    invariant moving == items[..at].filter(done => leaves(done, leaving, trusted))
    invariant staying == items[..at].filter(done => not leaves(done, leaving, trusted))

    if trusted[item] is some(leader) and leaving.has(leader) {
      moving.push(item)
    } else {
      staying.push(item)
    }
  }

  proof clean_cut_parts_no_match(items, leaving, trusted)
  proof join_gain_counts_pairs(staying, moving, trusted)
  priced(:split, Side.of(staying, trusted), Side.of(moving, trusted), trusted, coverage)
}

pub spec fn entries_of(repairs: [Repair], leaders: Leaders) -> [Entry] {
  repairs.map(repair => entry_of(repair, leaders))
}

spec fn entry_of(repair: Repair, leaders: Leaders) -> Entry {
  Entry { groups: groups_of(repair, leaders), gain: repair.errors_mended() }
}

// The groups that a repair's two sides are in, which are the same for a split.
pub spec fn groups_of(repair: Repair, leaders: Leaders) -> (Int, Int) {
  both(
    leaders.proposed.get(repair.staying[0]) else -1,
    leaders.proposed.get(repair.moving[0]) else -1,
  )
}

proof fn unjudged_groups_gain_nothing(a: Int, b: Int, leaders: Leaders) {
  require makeup_of(leaders, a).size == 0 or makeup_of(leaders, b).size == 0
  claim gains_at_most(leaders, both(a, b), 0)
}

proof fn split_has_group(split: Repair, group: Int, leaders: Leaders) {
  require split.is_split_of(leaders.members(group))
  claim split.has_groups_in(leaders.as_labels()) and groups_of(split, leaders) == (group, group)
}
