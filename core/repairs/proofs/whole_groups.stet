// Repairs whose sides list the whole of their groups, as they do when they're suggested.
part of repair

// Whether a merge's sides are two whole groups, or a split's make up one.
pub spec fn Repair.has_groups_in<Label: Exact + Equal>(self, labels: [Label?]) -> Bool {
  are_sides(@staying, @moving, labels.size) and match @kind {
    :merge => is_whole_group(labels, @staying) and is_whole_group(labels, @moving)
    :split => every item in 0..labels.size {
      (@staying.has(item) or @moving.has(item)) == together(labels, @staying[0], item)
    }
  }
}

spec fn is_whole_group<Label: Exact + Equal>(labels: [Label?], items: [Int]) -> Bool {
  items.size > 0
    and are_items(items, labels.size)
    and every item in 0..labels.size { items.has(item) == together(labels, items[0], item) }
}

pub spec fn Repair.is_merge_of(self, a: [Int], b: [Int]) -> Bool {
  @kind is :merge
    and ((@staying.value == a and @moving.value == b)
      or (@staying.value == b and @moving.value == a))
}

// Whether each of these items is on just one side, and no other item is on either.
pub spec fn Repair.is_split_of(self, items: [Int]) -> Bool {
  @kind is :split
    and (every item in items { @staying.has(item) != @moving.has(item) })
    and (every item in @staying { items.has(item) })
    and every item in @moving { items.has(item) }
}

// Groups that haven't changed fit, and if every item is judged then no others do.
pub proof fn whole_groups_fit<Label: Exact + Equal>(
  repair: Repair,
  labels: [Label?],
  leaders: Leaders,
) {
  require leaders.proposed.size == labels.size
  require every a in 0..labels.size {
    every b in 0..labels.size {
      (leaders.proposed[a] == leaders.proposed[b]) == together(labels, a, b)
    }
  }

  claim if repair.has_groups_in(leaders.as_labels()) and repair.coverage.item_count == labels.size {
    repair.fits_in(labels)
  }

  claim if repair.fits_in(labels)
      and every item in 0..labels.size { repair.coverage.covers(item) } {
    repair.has_groups_in(leaders.as_labels())
  }

  // The leaders group the items just as the labels do.
  prove repair.has_groups_in(leaders.as_labels()) == repair.has_groups_in(labels)
}
