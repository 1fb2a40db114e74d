// A copy of the proposed labels that repairs are made in. It counts each label's items, so checking
// a repair only has to look at the items that the repair lists.
import ./repair { Repair }

pub type Draft<Label: Key + Copy> {
  pub readonly labels: List<Label?>,
  sizes: Map<Label, Int>,

  // The places where sides were found to have a stray, which is an item that isn't with the side's
  // first. They only say where to look first, so they needn't be right.
  stray_places: Map<SideKey, List<Int>> = Map(),

  // The items that kept each label in its group's last repair, and so all still have it.
  stayed: Map<Label, Frozen<List<Int>>> = Map(),
}

// Sides from different comparisons may have the same key, and different items.
data SideKey { first: Int, size: Int }

fn SideKey.of(side: [Int]) -> SideKey { SideKey { first: side[0], size: side.size } }

pub fn Draft.of(labels: [Label?]) -> Draft<Label> {
  var sizes = Map<Label, Int>()
  for label in labels {
    if label is some(name) { sizes.increment(name) }
  }

  Draft { labels, sizes }
}

// How many items have this label.
pub fn Draft.size_of(self, label: Label) -> Int { @sizes.get(label) else 0 }

// Gives the same answer as `Repair.fits`. Many repairs may share one huge side that no longer fits,
// so neither side is read through until all the quick checks have passed.
pub fn Draft.fits(edit self, repair: Repair) -> Bool {
  @has_sizes_for(repair)
    and not @has_known_stray(repair.moving)
    and not @has_known_stray(repair.staying)
    and not @finds_stray(repair.moving)
    and (@has_just_stayed(repair.staying) or not @finds_stray(repair.staying))
}

// Whether the groups of the two sides' first items are as large as the repair says.
fn Draft.has_sizes_for(self, repair: Repair) -> Bool {
  (stays, moves) = (repair.staying[0], repair.moving[0])
  match repair.kind {
    :merge => @group_size(stays) == repair.staying.size and @group_size(moves) == repair.moving.size
    :split =>
      @is_with(stays, moves) and @group_size(stays) == repair.staying.size + repair.moving.size
  }
}

// The size of an item's group, or 0 if there's no such item.
fn Draft.group_size(self, item: Int) -> Int {
  label = @labels.get(item) else return 0
  if label is some(name) { @size_of(name) } else { 1 }
}

fn Draft.has_known_stray(self, side: [Int]) -> Bool {
  places = @stray_places.get(SideKey.of(side)) else return false
  places.any(at => not @is_with(side[0], side[at]))
}

// Comparing two lists of items is much quicker than comparing the items' labels.
fn Draft.has_just_stayed(self, side: Frozen<List<Int>>) -> Bool {
  @labels[side[0]] is some(label) and @stayed.get(label) is some(items) and items == side
}

// Looks through a whole side for a stray, and notes where it was.
fn Draft.finds_stray(edit self, side: [Int]) -> Bool {
  at = side.find_where(item => not @is_with(side[0], item)) else return false
  @stray_places.get_or_insert(SideKey.of(side), []).push(at)
  true
}

fn Draft.is_with(self, a: Int, b: Int) -> Bool {
  0 <= a < @labels.size
    and 0 <= b < @labels.size
    and (a == b or (@labels[a] is not none and @labels[a] == @labels[b]))
}

// The label that a repair which fits gives its moving items, or none if it needs a new one.
pub fn Draft.label_kept_by(self, repair: Repair) -> Label? {
  match repair.kind {
    :merge => @labels[repair.staying[0]] else @labels[repair.moving[0]]
    :split => none
  }
}

// Makes a repair that fits. A staying side with no label is one unassigned item, which gets it too.
pub fn Draft.make(edit self, repair: Repair, label: Label) {
  from label

  if @labels[repair.moving[0]] is some(left) { @stayed.swap_remove(left) }
  if @labels[repair.staying[0]] is some(kept) {
    @stayed[kept] = repair.staying
  } else {
    @relabel(repair.staying[0], label)
  }

  for item in repair.moving { @relabel(item, label) }
}

fn Draft.relabel(edit self, item: Int, label: Label) {
  from label

  if @labels[item] is some(before) { @sizes[before] -= 1 }
  @sizes.increment(label)
  @labels[item] = label
}
