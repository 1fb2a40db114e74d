// The last repair in which each label's group stayed, if nothing has changed that group since. A
// list may add an item to a huge group and take it out again, over and over, and this saves reading
// the group's labels each time.
//
// It's believed without a look at the labels, so it mustn't be wrong. A draft claims that it isn't.
import ../../labels { are_together, is_with }
import ../intruders { hold_side, intruder_beside, is_intruder, is_intruder_if_any }
import ../repair { Repair, can_be_made }
import ./roster { Roster }

// Comparing this many words of two coverages takes no longer than looking up one item.
const words_per_lookup = 8

pub type Stayed<Label: Key + Copy> { last_repairs: Map<Label, Repair> = Map() }

pub fn Stayed.new() -> Stayed<Label> { Stayed {} }

// Notes a repair that's about to be made in these labels, and will give its moving items `label`.
pub fn Stayed.note(edit self, repair: Repair, labels: [Label?], label: ProofOnly<Label>) {
  from labels

  spec is_sound = (old self).is_true_of(labels) and can_be_made(repair, labels, label)

  claim every group, last in @last_repairs {
    if is_sound { is_as_left_by(last, group, repair.made_in(labels, label)) }
  } by {
    if labels[repair.staying[0]] == group {
      staying_group_is_as_left(repair, labels, label, group)
    } else {
      other_group_is_as_left(repair, labels, label, group, last)
    }
  }

  if labels[repair.moving[0]] is some(left) { @last_repairs.swap_remove(left) }
  if labels[repair.staying[0]] is some(kept) { @last_repairs[kept] = repair }
}

// Whether these very items stayed in their group's last repair, and so are still together.
// Comparing two lists of items is much quicker than comparing the items' labels.
pub fn Stayed.has(self, side: Frozen<List<Int>>, labels: [Label?]) -> Bool {
  claim result == @lists(side, labels)
  claim if result and @is_true_of(labels) { are_together(labels, side) }

  labels[side[0]] is some(label) and @last_repairs.get(label) is some(last) and last.staying == side
}

// `intruder_beside`, for a side that has just stayed in this label's group.
pub fn Stayed.intruder_beside(
  self,
  side: [Int],
  repair: Repair,
  label: Label,
  roster: Roster<Label>,
) -> Int? {
  claim if @is_true_of(roster.labels)
      and @last_repairs.get(label) is some(earlier)
      and earlier.staying.value == side
      and (side == repair.staying.value or side == repair.moving.value)
      and hold_side(roster.items_with(label), side, repair) {
    is_intruder_if_any(result, repair, roster.items_with(label))
  }

  last = @last_repairs[label]
  let_in = last.moving.first_where(
    item => is_with(roster.labels, side[0], item) and is_intruder(repair, item)
  )
  if let_in is not none { return let_in }

  // The group has no other unlisted item that the last repair judged, so it has no intruder if this
  // one judged the same items. For a small group, it's quicker to search than to find that out.
  members = roster.items_with(label)
  is_worth_comparing = last.coverage.words.size <= words_per_lookup * members.size
  if is_worth_comparing and last.coverage.words == repair.coverage.words {
    // This step saves seconds in the release of each program that applies a list.
    prove every item in members { last.coverage.covers(item) == repair.coverage.covers(item) }
    return none
  }

  intruder_beside(side, repair, members)
}

// This is `has`, for proofs.
pub spec fn Stayed.lists(self, side: [Int], labels: [Label?]) -> Bool {
  side.first() is some(first)
    and labels.get(first) is some(some(label))
    and @last_repairs.get(label) is some(last)
    and last.staying.value == side
}

pub spec fn Stayed.is_true_of(self, labels: [Label?]) -> Bool {
  every label, last in @last_repairs { is_as_left_by(last, label, labels) }
}

// Whether a label's group has all of a repair's staying items, and no intruder.
spec fn is_as_left_by<Label: Exact + Equal>(
  repair: Repair,
  label: Label,
  labels: [Label?],
) -> Bool {
  (every item in repair.staying { 0 <= item < labels.size and labels[item] == label })
    and every item, other in labels { not (other == label and repair.leaves_out(item)) }
}

proof fn staying_group_is_as_left<Label: Exact + Equal>(
  repair: Repair,
  labels: [Label?],
  label: Label,
  group: Label,
) {
  require can_be_made(repair, labels, label), labels[repair.staying[0]] == group
  claim is_as_left_by(repair, group, repair.made_in(labels, label))
}

proof fn other_group_is_as_left<Label: Exact + Equal>(
  repair: Repair,
  labels: [Label?],
  label: Label,
  group: Label,
  last: Repair,
) {
  require can_be_made(repair, labels, label), is_as_left_by(last, group, labels)
  require labels[repair.staying[0]] != group, labels[repair.moving[0]] != group
  claim is_as_left_by(last, group, repair.made_in(labels, label))
}
