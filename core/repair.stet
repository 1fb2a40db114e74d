// One merge or split: the items involved, what it promises, and how it's applied.
import ./pairs { PairCounts }

pub type RepairKind = merge | split

// A merge joins two whole groups, and a split cuts one group in two. The two sides list every item
// of those groups, judged or not, in rising order.
pub type Repair {
  pub readonly kind: RepairKind,
  pub readonly staying: List<Int>,
  pub readonly moving: List<Int>,   // These join the staying items, or leave them.
  pub readonly change: PairCounts,  // What applying it adds to each count, which may be negative.
} where staying.size > 0 and moving.size > 0

pub Repair is Equal

pub type RepairRefused =
  | groups_changed  // The groups no longer have just the items listed, so the promise may not hold.
  | label_in_use    // The new label would put the items in some other group.

pub RepairRefused is Shown {
  fn text(self) -> Text {
    match self {
      :groups_changed => "the repair's groups have changed since it was suggested"
      :label_in_use => "the repair's new label is already in use"
    }
  }
}

// How many fewer pairs the proposal gets wrong after this repair.
pub fn Repair.gain(self) -> Int { -@change.errors() }

// Makes a repair, and works out its promise from its own items, whatever search picked them.
// `trusted` has each item's trusted leader.
pub fn priced(
  kind: RepairKind,
  take staying: List<Int>,
  take moving: List<Int>,
  trusted: [Int?],
) -> Repair {
  (matches, others) = pairs_between(staying, moving, trusted)
  change = match kind {
    :merge => PairCounts { correct: matches, missed: -matches, wrong: others, apart: -others }
    :split => PairCounts { correct: -matches, missed: matches, wrong: -others, apart: others }
  }

  Repair { kind, staying, moving, change }
}

// Counts the judged pairs that have an item on each side: those that belong together, and the rest.
fn pairs_between(left: [Int], right: [Int], trusted: [Int?]) -> (Int, Int) {
  var sizes = Map<Int, Int>(), judged = 0
  for item in right {
    group = trusted[item] else continue
    sizes.increment(group)
    judged += 1
  }

  var matches = 0, others = 0
  for item in left {
    group = trusted[item] else continue
    alike = sizes.get(group) else 0
    matches += alike
    others += judged - alike
  }

  (matches, others)
}

// Makes the repair in the proposed labels. Other repairs may have been applied since this one was
// suggested, so long as they left its groups alone. If it fails, it changes nothing.
//
// A split gives `new_label` to the moving items. A merge keeps a label that's there, and only needs
// the new one to join two unassigned items.
pub fn Repair.apply<Label: Equal + Copy + Owned>(self, edit labels: [Label?], new_label: Label)
    fails RepairRefused {
  if not @fits(labels) { fail :groups_changed }
  match @kind {
    :merge => {
      label = copy labels[@staying[0]] else labels[@moving[0]] else unused(new_label, labels)
      relabel(edit labels, @staying + @moving, label)
    }
    :split => relabel(edit labels, @moving, unused(new_label, labels))
  }
}

// Whether the groups that this repair changes still have just the items that it lists.
pub fn Repair.fits<Label: Equal>(self, labels: [Label?]) -> Bool {
  match @kind {
    :merge => is_group(labels, @staying) and is_group(labels, @moving)
    :split => is_group(labels, (@staying + @moving).sorted())
  }
}

// Whether these items, in rising order, are all of one group.
fn is_group<Label: Equal>(labels: [Label?], items: [Int]) -> Bool {
  require items.size > 0

  first = items[0]
  if not (0 <= first < labels.size) { return false }
  var members = List<Int>()
  for item, label in labels {
    if item == first or (label is not none and label == labels[first]) { members.push(item) }
  }

  members == items
}

fn unused<Label: Equal + Copy + Owned>(label: Label, labels: [Label?]) -> Label
    fails RepairRefused {
  if labels.any(other => other == label) { fail :label_in_use }
  label
}

fn relabel<Label: Equal + Copy + Owned>(edit labels: [Label?], items: [Int], label: Label) {
  for item in items { labels[item] = label }
}
