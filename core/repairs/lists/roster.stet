// A copy of the proposed labels that also lists each label's items, so that a group can be found or
// moved without reading all the labels.
import ../../labels { are_items, are_together, is_rising, together }

pub type Roster<Label: Key + Copy> {
  pub readonly labels: List<Label?>,
  members: Map<Label, List<Int>>,  // In no order.
  places: List<Int>,               // Where each item that has a label is among its members.
}
  claim are_members_of(@members, @places, @labels)

spec fn are_members_of<Label: Key>(
  members: Map<Label, List<Int>>,
  places: [Int],
  labels: [Label?],
) -> Bool {
  places.size == labels.size
    and (every name, items in members {
      every place, item in items {
        0 <= item < labels.size and labels[item] == name and places[item] == place
      }
    })
    and every item, label in labels {
      if label is some(name) {
        members.get(name) is some(items) and items.get(places[item]) == item
      }
    }
}

pub fn Roster.of(labels: [Label?]) -> Roster<Label> {
  claim result.labels == labels

  var members = Map<Label, List<Int>>(), places = List.filled(labels.size, 0)
  for item, label in labels {
    invariant places.size == labels.size and are_members_of(members, places[..item], labels[..item])

    name = label else continue
    edit items = members.get_or_insert(name, [])
    places[item] = items.size
    items.push(item)
  }

  Roster { labels, members, places }
}

pub fn Roster.items_with(self, label: Label) -> [Int] {
  from self

  claim are_items(result, @labels.size)
  claim every item, other in @labels { result.has(item) == (other == label) }

  if @members.get(label) is some(items) { items } else { [] }
}

pub fn Roster.is_in_use(self, label: Label) -> Bool {
  claim result == @labels.any(other => other == label)

  @items_with(label).size > 0
}

pub fn Roster.group_of(self, item: Int) -> List<Int> {
  claim every other in 0..@labels.size { result.has(other) == together(@labels, item, other) }

  if @labels[item] is some(label) { copy @items_with(label) } else { [item] }
}

// The size of an item's group, or 0 if there's no such item.
pub fn Roster.group_size(self, item: Int) -> Int {
  label = @labels.get(item) else return 0
  if label is some(name) { @items_with(name).size } else { 1 }
}

// Whether the first item's group is large enough to have all of these.
pub fn Roster.has_room_for(self, items: [Int]) -> Bool {
  require items.size > 0
  claim if is_rising(items) and are_together(@labels, items) { result }

  proof if is_rising(items) and are_together(@labels, items) and @labels[items[0]] is some(label) {
    pigeonhole(items, item => item, @members[label])
  }

  @group_size(items[0]) >= items.size
}

pub fn Roster.relabel(edit self, items: [Int], label: Label) {
  from label

  claim @labels.size == old @labels.size
  claim every item, now in @labels {
    now == if items.has(item) { some(label) } else { (old @labels)[item] }
  }

  for item in items {
    @unassign(item)
    @assign(item, label)
  }
}

fn Roster.unassign(edit self, item: Int) {
  claim @labels == (old @labels).with_item_at(item, none)

  name = replace(edit @labels[item], none) else return
  edit items = @members[name]
  place = @places[item]
  items.swap_remove(place)
  if items.get(place) is some(other) { @places[other] = place }

  // An emptied list would keep all the room that it once needed.
  if items.is_empty() { @members.swap_remove(name) }
}

fn Roster.assign(edit self, item: Int, label: Label) {
  from label

  require @labels[item] is none
  claim @labels == (old @labels).with_item_at(item, label)

  edit items = @members.get_or_insert(label, [])
  @places[item] = items.size
  items.push(item)
  @labels[item] = label
}
