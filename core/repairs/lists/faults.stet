// The faults that stopped earlier repairs in a list. Thousands of merges may share one huge group
// that has changed, and mustn't each read it to find the same fault.
//
// These are only hints of where to look. Each is checked against the labels whenever it's used, so
// it may be out of date, or be from another comparison's repair.
import ../../labels { are_together, is_with }
import ../intruders { has_intruder, is_intruder }
import ../repair { Repair }

pub type Faults<Label: Key + Copy> {
  stray_places: Map<SideKey, List<Int>> = Map(),  // Where in each side a stray was found.
  intruders: Map<Label, List<Int>> = Map(),  // The intruders that were found in each label's group.
}

// Sides from different comparisons may have the same key, and different items.
data SideKey { first: Int, size: Int }

fn SideKey.of(side: [Int]) -> SideKey { SideKey { first: side[0], size: side.size } }

pub fn Faults.new() -> Faults<Label> { Faults {} }

pub fn Faults.note_stray(edit self, side: [Int], at: Int) {
  @stray_places.get_or_insert(SideKey.of(side), []).push(at)
}

pub fn Faults.note_intruder(edit self, label: Label, item: Int) {
  from label

  @intruders.get_or_insert(label, []).push(item)
}

pub fn Faults.show_stray(self, side: [Int], labels: [Label?]) -> Bool {
  claim if result { not are_together(labels, side) }

  places = @stray_places.get(SideKey.of(side)) else return false
  places.any(at => not is_with(labels, side[0], side[at]))
}

pub fn Faults.show_intruder(self, repair: Repair, member: Int, labels: [Label?]) -> Bool {
  claim if result { has_intruder(repair, labels, member) }

  labels[member] is some(label)
    and @intruders.get(label) is some(items)
    and items.any(item => is_with(labels, member, item) and is_intruder(repair, item))
}
