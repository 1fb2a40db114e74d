// When a repair fits, and what making it does. Both `apply` and a list are proved against this.
part of repair

pub spec fn Repair.fits_in<Label: Exact + Equal>(self, labels: [Label?]) -> Bool {
  labels.size >= @coverage.item_count
    and @has_sides_in(labels)
    and every item in 0..labels.size { not (@has_in_a_group(labels, item) and @leaves_out(item)) }
}

// Whether each side is within a group, and that's the same group just for a split.
pub spec fn Repair.has_sides_in<Label: Exact + Equal>(self, labels: [Label?]) -> Bool {
  are_together(labels, @staying)
    and are_together(labels, @moving)
    and together(labels, @staying[0], @moving[0]) == (@kind is :split)
}

pub spec fn Repair.has_in_a_group<Label: Exact + Equal>(self, labels: [Label?], item: Int) -> Bool {
  together(labels, @staying[0], item) or together(labels, @moving[0], item)
}

// Whether this is a judged item that's on neither side.
pub spec fn Repair.leaves_out(self, item: Int) -> Bool {
  @coverage.covers(item) and not @staying.has(item) and not @moving.has(item)
}

spec fn Repair.needs_label_in<Label>(self, labels: [Label?]) -> Bool {
  @kind is :split
    or (labels.get(@staying[0]) is some(none) and labels.get(@moving[0]) is some(none))
}

// The label that the moving items get, or none if they need a new one.
pub spec fn Repair.label_kept_in<Label: Exact>(self, labels: [Label?]) -> Label? {
  if @kind is :split { return none }
  if labels.get(@staying[0]) is some(some(label)) { return label }
  if labels.get(@moving[0]) is some(some(label)) { label } else { none }
}

// Whether the repair fits, and this is the label that it keeps, or else one that isn't in use.
pub spec fn can_be_made<Label: Exact + Equal>(
  repair: Repair,
  labels: [Label?],
  label: Label,
) -> Bool {
  repair.fits_in(labels)
    and if repair.label_kept_in(labels) is some(kept) {
      label == kept
    } else {
      every other in labels { other != label }
    }
}

// The labels once a split's moving items, or all of a merge's two groups, have been given this one.
pub spec fn Repair.made_in<Label: Exact + Equal>(self, labels: [Label?], label: Label) -> [Label?] {
  claim result.size == labels.size

  moved = match @kind {
    :merge => group_in(labels, @staying[0]) + group_in(labels, @moving[0])
    :split => @moving.value
  }

  relabeled(labels, moved, label)
}

spec fn group_in<Label: Exact + Equal>(labels: [Label?], item: Int) -> [Int] {
  claim every other in 0..labels.size { result.has(other) == together(labels, item, other) }

  range_list(0, labels.size).filter(other => together(labels, item, other))
}

spec fn relabeled<Label: Exact + Equal>(labels: [Label?], items: [Int], label: Label) -> [Label?] {
  claim result.size == labels.size
  claim every item, now in result {
    now == if items.has(item) { some(label) } else { labels[item] }
  }

  last = labels.last() else return []
  rest = labels[..labels.size - 1]
  relabeled(rest, items, label) + [if items.has(rest.size) { some(label) } else { last }]
}

// Whether `after` is `before` with this repair made, and no other items brought together or parted.
pub spec fn Repair.turns<Label: Exact + Equal>(self, before: [Label?], after: [Label?]) -> Bool {
  @fits_in(before) and after.size == before.size and every a in 0..before.size {
    every b in 0..before.size {
      together(after, a, b) == match @kind {
        :merge =>
          together(before, a, b) or (@has_in_a_group(before, a) and @has_in_a_group(before, b))
        :split => together(before, a, b) and @moving.has(a) == @moving.has(b)
      }
    }
  }
}
