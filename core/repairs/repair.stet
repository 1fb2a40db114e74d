// One merge or split: the items involved, what it promises, and how it's applied.
part pricing, proofs/meaning, proofs/whole_groups

import ../labels {
  Leaders, are_items, are_sides, are_together, is_rising, is_with, leaders_say, together,
}
import ../lemmas/counting { pairs_across }
import ../scores/pairs { PairCounts }
import ./coverage { Coverage }
import ./intruders { are_listed_members, intruder_in }
import ./sides { Side }

pub type RepairKind = merge | split

// A merge joins two whole groups, and a split cuts one group in two. The two sides list every item
// that those groups had, judged or not, in rising order. A group's merges all share one list of it.
pub type Repair {
  pub readonly kind: RepairKind,
  pub readonly staying: Frozen<List<Int>>,
  pub readonly moving: Frozen<List<Int>>,  // These join the staying items, or leave them.
  pub readonly change: PairCounts,  // What applying it adds to each count, which may be negative.
  internal readonly coverage: Coverage,
} where staying.size > 0 and moving.size > 0 and staying[0] != moving[0]
  claim is_rising(@staying) and is_rising(@moving)
  claim @kind is :merge or every item in @staying { not @moving.has(item) }

pub Repair is Equal

pub type RepairRefused =
  | groups_changed  // The repair doesn't fit, so the promise may not hold.
  | label_in_use    // The new label would put the items in some other group.

pub RepairRefused is Shown {
  fn text(self) -> Text {
    match self {
      :groups_changed => "the repair's groups have changed since it was suggested"
      :label_in_use => "the repair's new label is already in use"
    }
  }
}

// The items on both sides, with the staying ones first.
pub fn Repair.items(self) -> List<Int> { @staying.value + @moving.value }

// How many fewer pairs the proposal gets wrong after this repair.
pub fn Repair.gain(self) -> Int {
  claim result == @errors_mended()

  -@change.errors()
}

// Makes the repair in the proposed labels, which may have changed since it was suggested, so long
// as it still `fits`. If it fails, it changes nothing.
//
// A split gives `new_label` to the moving items. A merge keeps a label that's there, and only needs
// the new one to join two unassigned items.
pub fn Repair.apply<Label: Equal + Copy>(self, edit labels: [Label?], new_label: Label)
    fails RepairRefused {
  from new_label

  claim if fails { labels == old labels }
  claim if succeeds { @turns(old labels, labels) }
  claim if succeeds {
    labels == @made_in(old labels, @label_kept_in(old labels) else new_label)
  }

  // A merge leaves no item of either group behind, and a split moves only its moving items.
  claim if succeeds and @kind is :merge {
    every item in 0..labels.size {
      together(labels, @staying[0], item) == @has_in_a_group(old labels, item)
    }
  }

  claim if @kind is :split {
    every item, label in old labels { labels[item] == label or @moving.has(item) }
  }

  // Items outside its groups keep their labels, and so do those in a staying group that has one.
  claim every item, label in old labels {
    labels[item] == label
      or together(old labels, @moving[0], item)
      or (item == @staying[0] and label is none)
  }

  // It's refused for these two reasons, and no other.
  claim if not @fits_in(old labels) {
    fails :groups_changed
  } else if @needs_label_in(old labels) and (old labels).any(label => label == new_label) {
    fails :label_in_use
  } else {
    succeeds
  }

  members = @members_if_it_fits(labels) else fail :groups_changed
  match @kind {
    :merge => {
      label = copy labels[@staying[0]] else labels[@moving[0]] else unused(new_label, labels)
      relabel(edit labels, members, label)
    }
    :split => relabel(edit labels, @moving, unused(new_label, labels))
  }
}

// Whether there are at least as many items as it was suggested for, its groups still have all those
// that it lists, and a merge's are still two. They may have gained items, but none that its trusted
// set judged, since that would break its promise.
pub fn Repair.fits<Label: Equal>(self, labels: [Label?]) -> Bool {
  claim result == @fits_in(labels)

  @members_if_it_fits(labels) is not none
}

// All the items that are now in its groups.
fn Repair.members_if_it_fits<Label: Equal>(self, labels: [Label?]) -> List<Int>? {
  claim (result is not none) == @fits_in(labels)
  claim if result is some(members) {
    every item in 0..labels.size { members.has(item) == @has_in_a_group(labels, item) }
  }

  (stays, moves) = (@staying[0], @moving[0])
  if labels.size < @coverage.item_count
      or is_with(labels, stays, moves) != (@kind is :split)
      or not @moving.all(item => is_with(labels, moves, item))
      or not @staying.all(item => is_with(labels, stays, item)) {
    return none
  }

  var members = group_of(labels, stays)
  if @kind is :merge { members += group_of(labels, moves) }

  // A merge's two groups share no item, so none is counted twice.
  prove are_items(members, labels.size)
  prove are_listed_members(@staying.value + @moving.value, self, members)
  if intruder_in(self, members) is none { members } else { none }
}

fn group_of<Label: Equal>(labels: [Label?], item: Int) -> List<Int> {
  claim are_items(result, labels.size)
  claim every other in 0..labels.size { result.has(other) == together(labels, item, other) }

  if labels[item] is none { return [item] }
  var members = List<Int>()
  for other, label in labels {
    invariant are_items(members, other)
    invariant every done in 0..other { members.has(done) == together(labels, item, done) }

    if label == labels[item] { members.push(other) }
  }

  members
}

fn unused<Label: Equal + Copy>(label: Label, labels: [Label?]) -> Label fails RepairRefused {
  if labels.any(other => other == label) { fail :label_in_use }
  label
}

fn relabel<Label: Equal + Copy>(edit labels: [Label?], items: [Int], label: Label) {
  from label

  claim every item, now in labels {
    now == if items.has(item) { some(label) } else { (old labels)[item] }
  }

  for item in items { labels[item] = label }
}
