// The labels that a list of repairs is made in. Checking a repair only has to look at its groups.
//
// A repair fits if:
// 1. there are at least as many items as it was suggested for,
// 2. its sides' first items are in one group for a split, and in two for a merge,
// 3. neither side has a stray, which is an item that isn't with the side's first, and
// 4. its groups have no intruder.
//
// Only 3 and 4 take any time. The shortcuts for them are in `is_known_to_fail`, `merge_fits` and
// stayed.stet, and none changes an answer.
import ../../labels { are_together, is_with }
import ../intruders { has_intruder, intruder_beside }
import ../repair { Repair, can_be_made }
import ./faults { Faults }
import ./roster { Roster }
import ./stayed { Stayed }

pub type Draft<Label: Key + Copy> {
  pub readonly roster: Roster<Label>,
  faults: Faults<Label>,
  stayed: Stayed<Label>,
}
  claim @stayed.is_true_of(@roster.labels)

// A side that has no stray. Finding out if it has just stayed may read it, so that's done only
// once.
data WholeSide { items: [Int], has_just_stayed: Bool }

pub fn Draft.of(labels: [Label?]) -> Draft<Label> {
  claim result.roster.labels == labels

  Draft { roster: Roster.of(labels), faults: Faults(), stayed: Stayed() }
}

// Gives the same answer as `Repair.fits`, and notes any fault for the repairs that follow.
pub fn Draft.fits(edit self, repair: Repair) -> Bool {
  claim result == repair.fits_in(@roster.labels) and @roster.labels == old @roster.labels

  if @roster.labels.size < repair.coverage.item_count
      or @is_with(repair.staying[0], repair.moving[0]) != (repair.kind is :split) {
    return false
  }

  if @is_known_to_fail(repair, repair.moving) or @is_known_to_fail(repair, repair.staying) {
    return false
  }

  match repair.kind {
    :merge => @merge_fits(repair)
    :split => @split_fits(repair)
  }
}

// Saves reading a side if its group is now too small for it, or an earlier fault is still there.
fn Draft.is_known_to_fail(self, repair: Repair, side: [Int]) -> Bool {
  claim if result and (side == repair.staying.value or side == repair.moving.value) {
    not repair.fits_in(@roster.labels)
  }

  not @roster.has_room_for(side)
    or @faults.show_stray(side, @roster.labels)
    or @faults.show_intruder(repair, side[0], @roster.labels)
}

fn Draft.split_fits(edit self, split: Repair) -> Bool {
  @whole_side(split.moving) is not none
    and @whole_side(split.staying) is some(staying)
    and @has_no_intruder(split, staying)
}

// Reads the two sides and their groups shortest first, so a merge that fails costs only a few times
// the list that has its fault, even if another is huge. The moving side is never longer than the
// staying one, and a side is no longer than its group, so only the moving group's place varies.
fn Draft.merge_fits(edit self, merge: Repair) -> Bool {
  moving = @whole_side(merge.moving) else return false
  moving_group_size = @roster.group_size(merge.moving[0])
  if moving_group_size <= merge.staying.size {
    return @has_no_intruder(merge, moving)
      and @whole_side(merge.staying) is some(staying)
      and @has_no_intruder(merge, staying)
  }

  staying = @whole_side(merge.staying) else return false
  if moving_group_size <= @roster.group_size(merge.staying[0]) {
    @has_no_intruder(merge, moving) and @has_no_intruder(merge, staying)
  } else {
    @has_no_intruder(merge, staying) and @has_no_intruder(merge, moving)
  }
}

// Returns none if the side has a stray.
fn Draft.whole_side(edit self, side: Frozen<List<Int>>) -> WholeSide? {
  from side

  claim (result is not none) == are_together(@roster.labels, side)
  claim if result is some(whole) {
    whole.items == side.value and whole.is_in(@roster.labels, @stayed)
  }

  has_just_stayed = @stayed.has(side, @roster.labels)
  if not has_just_stayed and side.find_where(item => not @is_with(side[0], item)) is some(at) {
    @faults.note_stray(side, at)
    return none
  }

  WholeSide { items: side, has_just_stayed }
}

// Looks at one side's group. For a split, the other side has to be in it too.
fn Draft.has_no_intruder(edit self, repair: Repair, side: WholeSide) -> Bool {
  claim if side.is_in(@roster.labels, @stayed) and side.is_of(repair, @roster.labels) {
    result == not has_intruder(repair, @roster.labels, side.items[0])
  }

  label = @roster.labels[side.items[0]] else return true
  found = if side.has_just_stayed {
    @stayed.intruder_beside(side.items, repair, label, @roster)
  } else {
    intruder_beside(side.items, repair, @roster.items_with(label))
  }

  if found is some(item) { @faults.note_intruder(label, item) }
  found is none
}

spec fn WholeSide.is_in<Label: Key + Copy>(self, labels: [Label?], stayed: Stayed<Label>) -> Bool {
  are_together(labels, @items) and (not @has_just_stayed or stayed.lists(@items, labels))
}

// Whether it's a side of a merge, or the staying side of a split whose other side is with it.
spec fn WholeSide.is_of<Label: Exact + Equal>(self, repair: Repair, labels: [Label?]) -> Bool {
  match repair.kind {
    :merge => @items == repair.staying.value or @items == repair.moving.value
    :split => @items == repair.staying.value and repair.has_sides_in(labels)
  }
}

fn Draft.is_with(self, a: Int, b: Int) -> Bool { is_with(@roster.labels, a, b) }

// The label that a repair which fits gives its moving items, or none if it needs a new one.
pub fn Draft.label_kept_by(self, repair: Repair) -> Label? {
  claim result == repair.label_kept_in(@roster.labels)

  match repair.kind {
    :merge => @roster.labels[repair.staying[0]] else @roster.labels[repair.moving[0]]
    :split => none
  }
}

pub fn Draft.make(edit self, repair: Repair, label: Label) {
  from label

  proved require can_be_made(repair, @roster.labels, label)
  claim @roster.labels == repair.made_in(old @roster.labels, label)

  @stayed.note(repair, @roster.labels, proof_only(label))
  make_in(edit @roster, repair, label)
}

// A staying side with no label is one unassigned item, which gets the label too.
fn make_in<Label: Key + Copy>(edit roster: Roster<Label>, repair: Repair, label: Label) {
  from label

  claim if can_be_made(repair, old roster.labels, label) {
    roster.labels == repair.made_in(old roster.labels, label)
  }

  if repair.kind is :split {
    roster.relabel(repair.moving, label)
  } else if roster.labels[repair.moving[0]] != label {
    roster.relabel(roster.group_of(repair.moving[0]), label)
  }

  if roster.labels[repair.staying[0]] is none { roster.relabel(repair.staying, label) }
}
