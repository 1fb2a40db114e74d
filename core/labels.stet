// What a list of labels says about its items, and how to say the same without the labels' names.

// Whether two items are in one group. An item with no label is in a group by itself.
pub spec fn together<Label: Exact + Equal>(labels: [Label?], a: Int, b: Int) -> Bool {
  0 <= a < labels.size
    and 0 <= b < labels.size
    and (a == b or (labels[a] is not none and labels[a] == labels[b]))
}

pub spec fn are_together<Label: Exact + Equal>(labels: [Label?], items: [Int]) -> Bool {
  items.size > 0 and every item in items { together(labels, items[0], item) }
}

// This is `together`, for code to call.
pub fn is_with<Label: Equal>(labels: [Label?], a: Int, b: Int) -> Bool {
  claim result == together(labels, a, b)

  0 <= a < labels.size
    and 0 <= b < labels.size
    and (a == b or (labels[a] is not none and labels[a] == labels[b]))
}

// Returns each item's leader, which is the first item of its group. Everything else in the package
// knows a group only by its leader, so no score can depend on a name.
pub fn leaders<Label: Key + Copy>(labels: [Label?]) -> List<Int> {
  claim result.size == labels.size
  claim every item, leader in result { together(labels, leader, item) }
  claim every item, leader in result {
    every other in 0..leader { not together(labels, other, item) }
  }

  claim every a in 0..labels.size {
    every b in 0..labels.size { (result[a] == result[b]) == together(labels, a, b) }
  }

  var first_with = Map<Label, Int>(), found = List<Int>()
  for item, label in labels {
    invariant every name, first in first_with { 0 <= first < item and labels[first] == name }
    invariant every done in 0..item {
      if labels[done] is some(name) {
        first_with.get(name) == found[done]
      } else {
        found[done] == done
      }
    }

    found.push(if label is some(name) { first_with.get_or_insert(name, item) } else { item })
  }

  found
}

// What the trusted set says of one item.
pub type Verdict<Label> =
  | group(Label)  // It belongs with the other items that have this label.
  | alone         // It was judged, and belongs with no other item.
  | unjudged      // The trusted set doesn't cover it, so it's left out of every score.

pub fn Verdict.label<Label: Copy>(self) -> Label? {
  if self is :group(label) { label } else { none }
}

pub spec fn is_judged<Label>(trusted: [Verdict<Label>], item: Int) -> Bool {
  0 <= item < trusted.size and trusted[item] is not :unjudged
}

// Whether the trusted set puts two items in one group.
pub spec fn belong_together<Label: Equal>(trusted: [Verdict<Label>], a: Int, b: Int) -> Bool {
  is_judged(trusted, a)
    and is_judged(trusted, b)
    and (a == b or (trusted[a] is :group(_) and trusted[a] == trusted[b]))
}

// Returns each item's leader in the trusted set, or none for an item that wasn't judged.
pub fn trusted_leaders<Label: Key + Copy>(trusted: [Verdict<Label>]) -> List<Int?> {
  claim result.size == trusted.size
  claim every item, leader in result { (leader is not none) == is_judged(trusted, item) }
  claim every a in 0..trusted.size {
    every b in 0..trusted.size {
      (result[a] is not none and result[a] == result[b]) == belong_together(trusted, a, b)
    }
  }

  claim every item, leader in result {
    if leader is some(first) {
      belong_together(trusted, first, item)
        and every other in 0..first { not belong_together(trusted, other, item) }
    }
  }

  all = leaders(trusted.map(verdict => verdict.label()))
  List.filled_by(all.size, item => if trusted[item] is :unjudged { none } else { some(all[item]) })
}

// Whether, by their trusted leaders, two items are both judged, and do or don't belong together.
pub spec fn leaders_say(trusted: [Int?], a: Int, b: Int, is_match: Bool) -> Bool {
  leader_at(trusted, a) is some(x) and leader_at(trusted, b) is some(y) and (x == y) == is_match
}

pub spec fn leader_at(trusted: [Int?], item: Int) -> Int? {
  if 0 <= item < trusted.size { trusted[item] } else { none }
}

// All that a comparison keeps of the labels: each item's leader on the two sides, and whether it's
// `:alone`. Such an item leads itself, as a trusted group of one does, but a split tells them
// apart.
pub data Leaders { proposed: List<Int>, trusted: List<Int?>, alone: List<Bool> }
  where proposed.size == trusted.size and alone.size == trusted.size

pub fn leaders_of<P: Key + Copy, T: Key + Copy>(proposed: [P?], trusted: [Verdict<T>]) -> Leaders {
  Leaders {
    proposed: leaders(proposed),
    trusted: trusted_leaders(trusted),
    alone: trusted.map(verdict => verdict is :alone),
  }
}

// The items of a proposed group, judged or not, in rising order.
pub spec fn Leaders.members(self, group: Int) -> [Int] {
  claim is_rising(result)
  claim every item in result { 0 <= item < @proposed.size and @proposed[item] == group }
  claim every item, leader in @proposed { result.has(item) == (leader == group) }

  range_list(0, @proposed.size).filter(item => @proposed.get(item) == group)
}

pub spec fn is_rising(items: [Int]) -> Bool { items.strictly_sorted((a, b) => a < b) }

// Whether these are items of a list of this size, with none listed twice.
pub spec fn are_items(items: [Int], size: Int) -> Bool {
  (every item in items { 0 <= item < size }) and every j in 0..items.size {
    every i in 0..j { items[i] != items[j] }
  }
}

// The same for two lists, which have no item in common.
pub spec fn are_sides(left: [Int], right: [Int], size: Int) -> Bool {
  are_items(left, size) and are_items(right, size) and every item in left { not right.has(item) }
}

// The proposal, with each group labeled by its leader.
pub spec fn Leaders.as_labels(self) -> [Int?] { @proposed.map(leader => some(leader)) }
