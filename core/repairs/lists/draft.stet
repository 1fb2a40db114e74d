// The labels that a list of repairs is made in. Checking a repair only has to look at its groups.
import /core/labels { are_together, is_with, together }
import /core/repairs/intruders { intruder_beside, is_intruder }
import /core/repairs/repair { Repair }
import ./roster { Roster }

pub type Draft<Label: Key + Copy> {
  pub readonly roster: Roster<Label>,

  // The places where sides were found to have a stray, which is an item that isn't with the side's
  // first. They only say where to look first, so they needn't be right.
  stray_places: Map<SideKey, List<Int>> = Map(),

  // The intruders that were found in each label's group. These needn't still be right either.
  intruders: Map<Label, List<Int>> = Map(),

  // The last repair in which each label's group stayed, if nothing has changed that group since.
  stayed: Map<Label, Repair> = Map(),
}
  claim every label, last in @stayed { is_as_left_by(last, label, @roster.labels) }

// Whether a label's group has all of a repair's staying items, and no intruder.
spec fn is_as_left_by<Label: Exact + Equal>(
  repair: Repair,
  label: Label,
  labels: [Label?],
) -> Bool {
  (every item in repair.staying { 0 <= item < labels.size and labels[item] == label })
    and every item, other in labels { not (other == label and repair.leaves_out(item)) }
}

spec fn has_intruder<Label: Exact + Equal>(repair: Repair, labels: [Label?], member: Int) -> Bool {
  any item in 0..labels.size { together(labels, member, item) and repair.leaves_out(item) }
}

// Whether these are one side of a merge and nothing, or a split's two sides.
spec fn are_sides_of(repair: Repair, side: [Int], other_side: [Int]) -> Bool {
  match repair.kind {
    :merge => (side == repair.staying.value or side == repair.moving.value) and other_side.size == 0
    :split => side == repair.staying.value and other_side == repair.moving.value
  }
}

// Sides from different comparisons may have the same key, and different items.
data SideKey { first: Int, size: Int }

fn SideKey.of(side: [Int]) -> SideKey { SideKey { first: side[0], size: side.size } }

pub fn Draft.of(labels: [Label?]) -> Draft<Label> {
  claim result.roster.labels == labels

  Draft { roster: Roster.of(labels) }
}

// Gives the same answer as `Repair.fits`. Many merges may share one huge group, and not fit. So
// once the quick checks have passed, a merge's sides and groups are read shortest first. One that
// fails then costs only a few times the list in which its fault was found. That fault is noted, so
// the other repairs that share the list fail at once.
pub fn Draft.fits(edit self, repair: Repair) -> Bool {
  claim result == repair.fits_in(@roster.labels) and @roster.labels == old @roster.labels

  (stays, moves) = (repair.staying[0], repair.moving[0])
  if @roster.labels.size < repair.coverage.item_count
      or @is_with(stays, moves) != (repair.kind is :split)
      or @is_known_to_fail(repair, repair.moving)
      or @is_known_to_fail(repair, repair.staying) {
    return false
  }

  if repair.kind is :split {
    return not @finds_stray(repair.moving) and @is_intact(repair, repair.staying, repair.moving)
  }

  // A side may be far shorter than its group, and the moving side is never the longer one.
  (staying_group, moving_group) = (@roster.group_size(stays), @roster.group_size(moves))
  shortest_group = min(staying_group, moving_group)
  if (repair.moving.size < shortest_group and @finds_stray(repair.moving))
      or (repair.staying.size < shortest_group and @finds_stray(repair.staying)) {
    return false
  }

  is_staying_smaller = staying_group < moving_group
  smaller = if is_staying_smaller { repair.staying } else { repair.moving }
  larger = if is_staying_smaller { repair.moving } else { repair.staying }
  @is_intact(repair, smaller, []) and @is_intact(repair, larger, [])
}

fn Draft.is_known_to_fail(self, repair: Repair, side: [Int]) -> Bool {
  claim if result and (side == repair.staying.value or side == repair.moving.value) {
    not repair.fits_in(@roster.labels)
  }

  not @roster.has_room_for(side) or @has_known_stray(side) or @has_known_intruder(repair, side[0])
}

fn Draft.has_known_intruder(self, repair: Repair, member: Int) -> Bool {
  claim if result { has_intruder(repair, @roster.labels, member) }

  @roster.labels[member] is some(label)
    and @intruders.get(label) is some(items)
    and items.any(item => @is_with(member, item) and is_intruder(repair, item))
}

fn Draft.has_known_stray(self, side: [Int]) -> Bool {
  claim if result { not are_together(@roster.labels, side) }

  places = @stray_places.get(SideKey.of(side)) else return false
  places.any(at => not @is_with(side[0], side[at]))
}

// Whether a side is all in one group, and that has no intruder. For a split, `other_side` is
// already known to be in that group. What's found is noted, for the repairs that follow.
fn Draft.is_intact(edit self, repair: Repair, side: Frozen<List<Int>>, other_side: [Int]) -> Bool {
  claim @roster.labels == old @roster.labels
  claim if are_sides_of(repair, side, other_side)
      and every item in other_side { together(@roster.labels, side[0], item) } {
    result
      == (are_together(@roster.labels, side) and not has_intruder(repair, @roster.labels, side[0]))
  }

  has_stayed = @has_just_stayed(side)
  if not has_stayed and @finds_stray(side) { return false }
  label = @roster.labels[side[0]] else return true

  // The last repair let in no item that it judged, but for its own moving ones.
  members = @roster.items_with(label)
  found = if has_stayed {
    last = @stayed[label]
    let_in = last.moving.first_where(item => @is_with(side[0], item) and is_intruder(repair, item))
    if let_in is none and are_seen_to_judge_alike(last, repair, members.size) { return true }
    let_in else intruder_beside(side, repair, members)
  } else {
    intruder_beside(side, repair, members)
  }

  intruder = found else return true
  @intruders.get_or_insert(label, []).push(intruder)
  false
}

// Comparing two lists of items is much quicker than comparing the items' labels.
fn Draft.has_just_stayed(self, side: Frozen<List<Int>>) -> Bool {
  claim if result { are_together(@roster.labels, side) }

  @roster.labels[side[0]] is some(label)
    and @stayed.get(label) is some(last)
    and last.staying == side
}

// Whether they judge the same items. It's also false if finding out could take longer than
// searching a group of this size.
fn are_seen_to_judge_alike(a: Repair, b: Repair, group_size: Size) -> Bool {
  a.coverage.compares_as_fast_as_counting(group_size) and a.coverage.words == b.coverage.words
}

// Looks through a whole side for a stray, and notes where it was.
fn Draft.finds_stray(edit self, side: [Int]) -> Bool {
  require side.size > 0
  claim result == not are_together(@roster.labels, side)

  at = side.find_where(item => not @is_with(side[0], item)) else return false
  @stray_places.get_or_insert(SideKey.of(side), []).push(at)
  true
}

fn Draft.is_with(self, a: Int, b: Int) -> Bool { is_with(@roster.labels, a, b) }

// The label that a repair which fits gives its moving items, or none if it needs a new one.
pub fn Draft.label_kept_by(self, repair: Repair) -> Label? {
  claim result == repair.label_kept_in(@roster.labels)

  match repair.kind {
    :merge => @roster.labels[repair.staying[0]] else @roster.labels[repair.moving[0]]
    :split => none
  }
}

// Makes a repair that fits. A staying side with no label is one unassigned item, which gets it too.
pub fn Draft.make(edit self, repair: Repair, label: Label) {
  from label

  proved require repair.fits_in(@roster.labels)
  proved require if repair.label_kept_in(@roster.labels) is some(kept) {
    label == kept
  } else {
    every other in @roster.labels { other != label }
  }

  claim @roster.labels == repair.made_in(old @roster.labels, label)

  if @roster.labels[repair.moving[0]] is some(left) { @stayed.swap_remove(left) }
  if repair.kind is :split {
    @roster.relabel(repair.moving, label)
  } else if @roster.labels[repair.moving[0]] != label {
    @roster.relabel(@roster.group_of(repair.moving[0]), label)
  }

  if @roster.labels[repair.staying[0]] is some(kept) {
    @stayed[kept] = repair
  } else {
    @roster.relabel(repair.staying, label)
  }
}
