// The labels that a list of repairs is made in. Checking a repair only has to look at its groups.
import ./crossing { are_items }
import ./labels { together }
import ./repair { Repair, is_whole_group }
import ./roster { Roster }

pub type Draft<Label: Key + Copy> {
  pub readonly roster: Roster<Label>,

  // The places where sides were found to have a stray, which is an item that isn't with the side's
  // first. They only say where to look first, so they needn't be right.
  stray_places: Map<SideKey, List<Int>> = Map(),

  // The items that kept each label in its group's last repair, and so all still have it.
  stayed: Map<Label, Frozen<List<Int>>> = Map(),
}
  claim every label, items in @stayed {
    every item in items {
      0 <= item < @roster.labels.size and @roster.labels[item] == label
    }
  }

// Sides from different comparisons may have the same key, and different items.
data SideKey { first: Int, size: Int }

fn SideKey.of(side: [Int]) -> SideKey { SideKey { first: side[0], size: side.size } }

pub fn Draft.of(labels: [Label?]) -> Draft<Label> {
  claim result.roster.labels == labels

  Draft { roster: Roster.of(labels) }
}

// Gives the same answer as `Repair.fits`. Many repairs may share one huge side that no longer fits,
// so neither side is read through until all the quick checks have passed.
pub fn Draft.fits(edit self, repair: Repair) -> Bool {
  claim result == repair.has_groups_in(@roster.labels) and @roster.labels == old @roster.labels

  proof sizes_and_strays_decide(repair, @roster.labels)
  @has_sizes_for(repair)
    and not @has_known_stray(repair.moving)
    and not @has_known_stray(repair.staying)
    and not @finds_stray(repair.moving)
    and (@has_just_stayed(repair.staying) or not @finds_stray(repair.staying))
}

// Whether the groups of the two sides' first items are as large as the repair says.
fn Draft.has_sizes_for(self, repair: Repair) -> Bool {
  (stays, moves) = (repair.staying[0], repair.moving[0])
  match repair.kind {
    :merge => @group_size(stays) == repair.staying.size and @group_size(moves) == repair.moving.size
    :split =>
      @is_with(stays, moves) and @group_size(stays) == repair.staying.size + repair.moving.size
  }
}

// The size of an item's group, or 0 if there's no such item.
fn Draft.group_size(self, item: Int) -> Int {
  claim result == company(@roster.labels, item)

  proof company_by_label(@roster.labels, item)
  label = @roster.labels.get(item) else return 0
  if label is some(name) { @roster.items_with(name).size } else { 1 }
}

fn Draft.has_known_stray(self, side: [Int]) -> Bool {
  claim if result { not are_together(@roster.labels, side) }

  places = @stray_places.get(SideKey.of(side)) else return false
  places.any(at => not @is_with(side[0], side[at]))
}

// Comparing two lists of items is much quicker than comparing the items' labels.
fn Draft.has_just_stayed(self, side: Frozen<List<Int>>) -> Bool {
  claim if result { are_together(@roster.labels, side) }

  @roster.labels[side[0]] is some(label) and @stayed.get(label) is some(items) and items == side
}

// Looks through a whole side for a stray, and notes where it was.
fn Draft.finds_stray(edit self, side: [Int]) -> Bool {
  claim result == not are_together(@roster.labels, side)

  at = side.find_where(item => not @is_with(side[0], item)) else return false
  @stray_places.get_or_insert(SideKey.of(side), []).push(at)
  true
}

fn Draft.is_with(self, a: Int, b: Int) -> Bool {
  0 <= a < @roster.labels.size
    and 0 <= b < @roster.labels.size
    and (a == b or (@roster.labels[a] is not none and @roster.labels[a] == @roster.labels[b]))
}

// The label that a repair which fits gives its moving items, or none if it needs a new one.
pub fn Draft.label_kept_by(self, repair: Repair) -> Label? {
  claim result == repair.label_kept_in(@roster.labels)

  match repair.kind {
    :merge => @roster.labels[repair.staying[0]] else @roster.labels[repair.moving[0]]
    :split => none
  }
}

// Makes a repair that fits. A staying side with no label is one unassigned item, which gets it too.
pub fn Draft.make(edit self, repair: Repair, label: Label) {
  from label

  proved require repair.has_groups_in(@roster.labels)
  proved require if repair.label_kept_in(@roster.labels) is some(kept) { label == kept }
  claim @roster.labels == repair.made_in(old @roster.labels, label)

  if @roster.labels[repair.moving[0]] is some(left) { @stayed.swap_remove(left) }
  if @roster.labels[repair.staying[0]] is some(kept) {
    @stayed[kept] = repair.staying
  } else {
    @roster.relabel(repair.staying, label)
  }

  @roster.relabel(repair.moving, label)
}

spec fn are_together<Label: Exact + Equal>(labels: [Label?], items: [Int]) -> Bool {
  every item in items { together(labels, items[0], item) }
}

// How many items are in this one's group.
spec fn company<Label: Exact + Equal>(labels: [Label?], item: Int) -> Int {
  range_list(0, labels.size).count(other => together(labels, item, other))
}

proof fn company_by_label<Label: Exact + Equal>(labels: [Label?], item: Int) {
  claim company(labels, item) == match labels.get(item) {
    some(some(name)) => labels.count(label => label == name)
    some(none) => 1
    none => 0
  }

  if labels.get(item) is not some(some(_)) {
    prove every n in 0..=labels.size {
      range_list(0, n).count(other => together(labels, item, other)) == Int(0 <= item < n)
    }
  }
}

// Items that are together are a whole group just if it has no more items than those.
proof fn size_decides<Label: Exact + Equal>(labels: [Label?], items: [Int]) {
  require items.size > 0, are_items(items, labels.size), are_together(labels, items)
  claim is_whole_group(labels, items) == (company(labels, items[0]) == items.size)

  group = range_list(0, labels.size).filter(other => together(labels, items[0], other))
  prove every item in items { range_list(0, labels.size)[item] == item }
  pigeonhole(items, item => item, group)
  if is_whole_group(labels, items) { pigeonhole(group, item => item, items) }
}

proof fn sizes_and_strays_decide<Label: Exact + Equal>(repair: Repair, labels: [Label?]) {
  spec stays = repair.staying[0]
  spec moves = repair.moving[0]
  spec has_no_stray = are_together(labels, repair.staying) and are_together(labels, repair.moving)

  claim repair.has_groups_in(labels)
    == (has_no_stray and match repair.kind {
      :merge => company(labels, stays) == repair.staying.size
        and company(labels, moves) == repair.moving.size
      :split => together(labels, stays, moves)
        and company(labels, stays) == repair.staying.size + repair.moving.size
    })

  // A merge's sides are each a whole group, and a split's make up one.
  if has_no_stray and repair.kind is :merge {
    size_decides(labels, repair.staying)
    size_decides(labels, repair.moving)
  } else if has_no_stray and together(labels, stays, moves) {
    size_decides(labels, repair.staying.value + repair.moving.value)
  }
}
