// One merge or split: the items involved, what it promises, and how it's applied.
import ./crossing { are_items, are_sides, joins, pairs_across }
import ./judged { Judged }
import ./labels { is_rising, leaders_say, together }
import ./pairs { PairCounts }
import ./sides { Side }

pub type RepairKind = merge | split

// A merge joins two whole groups, and a split cuts one group in two. The two sides list every item
// of those groups, judged or not, in rising order. A group's merges all share one list of it.
pub type Repair {
  pub readonly kind: RepairKind,
  pub readonly staying: Frozen<List<Int>>,
  pub readonly moving: Frozen<List<Int>>,  // These join the staying items, or leave them.
  pub readonly change: PairCounts,  // What applying it adds to each count, which may be negative.
  judged: Judged,  // The items that its trusted set covers, on its sides or not.
} where staying.size > 0 and moving.size > 0 and staying[0] != moving[0]
  claim is_rising(@staying) and is_rising(@moving)
  claim @kind is :merge or every item in @staying { not @moving.has(item) }

pub Repair is Equal

pub type RepairRefused =
  | groups_changed  // The groups no longer have just the items listed, so the promise may not hold.
  | label_in_use    // The new label would put the items in some other group.

pub RepairRefused is Shown {
  fn text(self) -> Text {
    match self {
      :groups_changed => "the repair's groups have changed since it was suggested"
      :label_in_use => "the repair's new label is already in use"
    }
  }
}

// The items on both sides, with the staying ones first.
pub fn Repair.items(self) -> List<Int> { @staying.value + @moving.value }

// How many fewer pairs the proposal gets wrong after this repair.
pub fn Repair.gain(self) -> Int {
  claim result == @errors_mended()

  -@change.errors()
}

pub spec fn Repair.errors_mended(self) -> Int { -@change.wrong - @change.missed }

// Makes a repair, and works out its promise from its own items, whatever search picked them.
// `trusted` has each item's trusted leader. The time doesn't depend on the staying side's size.
pub fn priced(
  kind: RepairKind,
  staying: Side,
  moving: Side,
  trusted: [Int?],
  judged: Judged,
) -> Repair {
  proved require is_rising(staying.items), is_rising(moving.items), staying.is_counted_by(trusted)
  proved require kind is :merge or every item in staying.items { not moving.items.has(item) }
  claim result.kind == kind and result.staying == staying.items and result.moving == moving.items
  claim result.is_priced_by(trusted)
  claim if judged.is_of(trusted) { result.knows_judged_in(trusted) }

  (matches, others) = staying.pairs_with(moving.items, trusted)
  change = match kind {
    :merge => PairCounts { correct: matches, missed: -matches, wrong: others, apart: -others }
    :split => PairCounts { correct: -matches, missed: matches, wrong: -others, apart: others }
  }

  Repair { kind, staying: staying.items, moving: moving.items, change, judged }
}

// Makes the repair in the proposed labels. Other repairs may have been applied since this one was
// suggested, so long as they left its groups alone. If it fails, it changes nothing.
//
// A split gives `new_label` to the moving items. A merge keeps a label that's there, and only needs
// the new one to join two unassigned items.
pub fn Repair.apply<Label: Equal + Copy>(self, edit labels: [Label?], new_label: Label)
    fails RepairRefused {
  from new_label

  claim if fails { labels == old labels }
  claim if succeeds { @turns(old labels, labels) }
  claim if succeeds {
    labels == @made_in(old labels, @label_kept_in(old labels) else new_label)
  }

  // Only the moving items get another label, unless the staying one had none.
  claim every item, label in old labels {
    labels[item] == label or @moving.has(item) or (@staying.has(item) and label is none)
  }

  // It's refused for these two reasons, and no other.
  claim if not @has_groups_in(old labels) {
    fails :groups_changed
  } else if @needs_label_in(old labels) and (old labels).any(label => label == new_label) {
    fails :label_in_use
  } else {
    succeeds
  }

  if not @fits(labels) { fail :groups_changed }
  match @kind {
    :merge => {
      label = copy labels[@staying[0]] else labels[@moving[0]] else unused(new_label, labels)
      relabel(edit labels, @items(), label)
    }
    :split => relabel(edit labels, @moving, unused(new_label, labels))
  }
}

// Whether the groups that this repair changes still have just the items that it lists.
pub fn Repair.fits<Label: Equal>(self, labels: [Label?]) -> Bool {
  claim result == @has_groups_in(labels)

  match @kind {
    :merge => is_group(labels, @staying) and is_group(labels, @moving)
    :split => is_group(labels, @items().sorted())
  }
}

// Whether these items, in rising order, are all of one group.
fn is_group<Label: Equal>(labels: [Label?], items: [Int]) -> Bool {
  require items.size > 0
  claim result == (is_rising(items) and is_whole_group(labels, items))

  first = items[0]
  if not (0 <= first < labels.size) { return false }
  var members = List<Int>()
  for item, label in labels {
    invariant are_items(members, item) and is_rising(members)
    invariant every done in 0..item { members.has(done) == together(labels, first, done) }

    if item == first or (label is not none and label == labels[first]) { members.push(item) }
  }

  proof if is_rising(items) and is_whole_group(labels, items) {
    prove every item in items { members.has(item) }
    same_members_sorted(members, items, (a, b) => a < b)
  }

  members == items
}

fn unused<Label: Equal + Copy>(label: Label, labels: [Label?]) -> Label fails RepairRefused {
  if labels.any(other => other == label) { fail :label_in_use }
  label
}

fn relabel<Label: Equal + Copy>(edit labels: [Label?], items: [Int], label: Label) {
  from label

  claim every item, now in labels {
    now == if items.has(item) { some(label) } else { (old labels)[item] }
  }

  for item in items { labels[item] = label }
}

// Whether a merge's sides are two whole groups, or a split's make up one.
pub spec fn Repair.has_groups_in<Label: Exact + Equal>(self, labels: [Label?]) -> Bool {
  are_sides(@staying, @moving, labels.size) and match @kind {
    :merge => is_whole_group(labels, @staying) and is_whole_group(labels, @moving)
    :split => every item in 0..labels.size {
      (@staying.has(item) or @moving.has(item)) == together(labels, @staying[0], item)
    }
  }
}

pub spec fn is_whole_group<Label: Exact + Equal>(labels: [Label?], items: [Int]) -> Bool {
  items.size > 0
    and are_items(items, labels.size)
    and every item in 0..labels.size { items.has(item) == together(labels, items[0], item) }
}

spec fn Repair.needs_label_in<Label>(self, labels: [Label?]) -> Bool {
  @kind is :split
    or (labels.get(@staying[0]) is some(none) and labels.get(@moving[0]) is some(none))
}

// The label that the moving items get, or none if they need a new one.
pub spec fn Repair.label_kept_in<Label: Exact>(self, labels: [Label?]) -> Label? {
  if @kind is :split { return none }
  if labels.get(@staying[0]) is some(some(label)) { return label }
  if labels.get(@moving[0]) is some(some(label)) { label } else { none }
}

// The labels once a split's moving items, or all of a merge's, have been given this one.
pub spec fn Repair.made_in<Label: Exact + Equal>(self, labels: [Label?], label: Label) -> [Label?] {
  moved = relabeled(labels, @moving, label)
  if @kind is :merge { relabeled(moved, @staying, label) } else { moved }
}

spec fn relabeled<Label: Exact + Equal>(labels: [Label?], items: [Int], label: Label) -> [Label?] {
  claim result.size == labels.size
  claim every item, now in result {
    now == if items.has(item) { some(label) } else { labels[item] }
  }

  last = labels.last() else return []
  rest = labels[..labels.size - 1]
  relabeled(rest, items, label) + [if items.has(rest.size) { some(label) } else { last }]
}

pub spec fn Repair.is_merge_of(self, a: [Int], b: [Int]) -> Bool {
  @kind is :merge
    and ((@staying.value == a and @moving.value == b)
      or (@staying.value == b and @moving.value == a))
}

// Whether each of these items is on just one side, and no other item is on either.
pub spec fn Repair.is_split_of(self, items: [Int]) -> Bool {
  @kind is :split
    and (every item in items { @staying.has(item) != @moving.has(item) })
    and (every item in @staying { items.has(item) })
    and every item in @moving { items.has(item) }
}

// Whether `after` is `before` with this repair made, and nothing else changed.
pub spec fn Repair.turns<Label: Equal>(self, before: [Label?], after: [Label?]) -> Bool {
  match @kind {
    :merge => joins(before, after, @staying, @moving)
    :split => joins(after, before, @staying, @moving)
  }
}

// Whether it knows just which items the trusted set covers.
pub spec fn Repair.knows_judged_in(self, trusted: [Int?]) -> Bool { @judged.is_of(trusted) }

// Whether the promise is for just the judged pairs across the two sides.
pub spec fn Repair.is_priced_by(self, trusted: [Int?]) -> Bool {
  sign = if @kind is :merge { 1 } else { -1 }
  matches = pairs_across(@staying, @moving, (a, b) => leaders_say(trusted, a, b, true))
  others = pairs_across(@staying, @moving, (a, b) => leaders_say(trusted, a, b, false))
  @change.correct == sign * matches
    and @change.missed == -sign * matches
    and @change.wrong == sign * others
    and @change.apart == -sign * others
}
