// An intruder is a judged item that a repair doesn't list. In one of its groups, it would be in
// pairs that the repair changes and didn't promise.
//
// Searching the sides for each of a group's members is slow, so the two searches here count first.
// There's no intruder if the group has no more items, or no more judged ones, than are listed.
import ../labels { is_rising, together }
import ./repair { Repair }

pub fn is_intruder(repair: Repair, item: Int) -> Bool {
  claim result == repair.leaves_out(item)

  repair.coverage.has(item)
    and not is_among(repair.staying, item)
    and not is_among(repair.moving, item)
}

fn is_among(side: [Int], item: Int) -> Bool {
  claim if is_rising(side) { result == side.has(item) }

  side.get(side.partition_point(other => other < item)) == item
}

// Looks for an intruder among `members`, which include both of the repair's sides.
pub fn intruder_in(repair: Repair, members: [Int]) -> Int? {
  spec listed = repair.staying.value + repair.moving.value

  claim if are_listed_members(listed, repair, members) {
    is_intruder_if_any(result, repair, members)
  }

  proof if are_listed_members(listed, repair, members) {
    counts_rule_out_intruders(listed, repair, members)
  }

  coverage = repair.coverage
  if members.size == repair.staying.size + repair.moving.size
      or coverage.count_in(members)
        == coverage.count_in(repair.staying) + coverage.count_in(repair.moving) {
    return none
  }

  members.first_where(item => is_intruder(repair, item))
}

// Looks for one among the `members` of one side's group. A split's has its other side too.
pub fn intruder_beside(side: [Int], repair: Repair, members: [Int]) -> Int? {
  claim if hold_side(members, side, repair) { is_intruder_if_any(result, repair, members) }

  if repair.kind is :split { return intruder_in(repair, members) }

  proof if are_listed_members(side, repair, members) {
    counts_rule_out_intruders(side, repair, members)
  }

  coverage = repair.coverage
  if members.size == side.size or coverage.count_in(members) == coverage.count_in(side) {
    return none
  }

  members.first_where(item => is_intruder(repair, item))
}

// Whether there's an intruder in this item's group.
pub spec fn has_intruder<Label: Exact + Equal>(
  repair: Repair,
  labels: [Label?],
  member: Int,
) -> Bool {
  any item in 0..labels.size { together(labels, member, item) and repair.leaves_out(item) }
}

// Whether a search found an intruder among the members, or else there's none to find.
pub spec fn is_intruder_if_any(found: Int?, repair: Repair, members: [Int]) -> Bool {
  if found is some(item) {
    members.has(item) and repair.leaves_out(item)
  } else {
    every item in members { not repair.leaves_out(item) }
  }
}

// Whether the members include this side of a merge, or both sides of a split.
pub spec fn hold_side(members: [Int], side: [Int], repair: Repair) -> Bool {
  match repair.kind {
    :merge => are_listed_members(side, repair, members)
    :split => are_listed_members(repair.staying.value + repair.moving.value, repair, members)
  }
}

// Whether the repair lists these items, they're all members, and neither list has an item twice.
pub spec fn are_listed_members(items: [Int], repair: Repair, members: [Int]) -> Bool {
  items.all_distinct(item => item) and members.all_distinct(item => item) and every item in items {
    members.has(item) and (repair.staying.has(item) or repair.moving.has(item))
  }
}

proof fn counts_rule_out_intruders(items: [Int], repair: Repair, members: [Int]) {
  spec coverage = repair.coverage

  require are_listed_members(items, repair, members)

  claim if members.size == items.size
      or members.count(item => coverage.covers(item))
        == items.count(item => coverage.covers(item)) {
    every item in members { not repair.leaves_out(item) }
  }

  pigeonhole(items, item => item, members)
  pigeonhole(
    items.filter(item => coverage.covers(item)),
    item => item,
    members.filter(item => coverage.covers(item)),
  )
}
