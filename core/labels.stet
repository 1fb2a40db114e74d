// What a list of labels says about its items, and how to say the same without the labels' names.

// Whether two items are in one group. An item with no label is in a group by itself.
pub spec fn together<Label: Exact + Equal>(labels: [Label?], a: Int, b: Int) -> Bool {
  0 <= a < labels.size
    and 0 <= b < labels.size
    and (a == b or (labels[a] is not none and labels[a] == labels[b]))
}

// Returns each item's leader, which is the first item of its group. Everything else in the package
// knows a group only by its leader, so no score can depend on a name.
pub fn leaders<Label: Key + Copy>(labels: [Label?]) -> List<Int> {
  claim result.size == labels.size
  claim every item, leader in result { together(labels, leader, item) }
  claim every item, leader in result {
    every other in 0..leader { not together(labels, other, item) }
  }

  claim every a in 0..labels.size {
    every b in 0..labels.size { (result[a] == result[b]) == together(labels, a, b) }
  }

  var first_with = Map<Label, Int>(), found = List<Int>()
  for item, label in labels {
    invariant found.size == item
    invariant every name, first in first_with { 0 <= first < item and labels[first] == name }
    invariant every done in 0..item { found[done] <= done }
    invariant every done in 0..item {
      if labels[done] is some(name) {
        first_with.get(name) == found[done]
      } else {
        found[done] == done
      }
    }

    found.push(if label is some(name) { first_with.get_or_insert(name, item) } else { item })
  }

  found
}
