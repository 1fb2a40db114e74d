// One merge or split: the items involved, what it promises, and how it's applied.
import /core/labels {
  Leaders, are_items, are_sides, are_together, is_rising, is_with, leaders_say, together,
}
import /core/lemmas/counting { pairs_across }
import /core/scores/pairs { PairCounts }
import ./coverage { Coverage }
import ./sides { Side }

pub type RepairKind = merge | split

// A merge joins two whole groups, and a split cuts one group in two. The two sides list every item
// that those groups had, judged or not, in rising order. A group's merges all share one list of it.
pub type Repair {
  pub readonly kind: RepairKind,
  pub readonly staying: Frozen<List<Int>>,
  pub readonly moving: Frozen<List<Int>>,  // These join the staying items, or leave them.
  pub readonly change: PairCounts,  // What applying it adds to each count, which may be negative.
  internal readonly coverage: Coverage,
} where staying.size > 0 and moving.size > 0 and staying[0] != moving[0]
  claim is_rising(@staying) and is_rising(@moving)
  claim @kind is :merge or every item in @staying { not @moving.has(item) }

pub Repair is Equal

pub type RepairRefused =
  | groups_changed  // The repair doesn't fit, so the promise may not hold.
  | label_in_use    // The new label would put the items in some other group.

pub RepairRefused is Shown {
  fn text(self) -> Text {
    match self {
      :groups_changed => "the repair's groups have changed since it was suggested"
      :label_in_use => "the repair's new label is already in use"
    }
  }
}

// The items on both sides, with the staying ones first.
pub fn Repair.items(self) -> List<Int> { @staying.value + @moving.value }

// How many fewer pairs the proposal gets wrong after this repair.
pub fn Repair.gain(self) -> Int {
  claim result == @errors_mended()

  -@change.errors()
}

pub spec fn Repair.errors_mended(self) -> Int { -@change.wrong - @change.missed }

// Makes a repair, and works out its promise from its own items, whatever search picked them.
// `trusted` has each item's trusted leader. The time doesn't depend on the staying side's size.
pub fn priced(
  kind: RepairKind,
  staying: Side,
  moving: Side,
  trusted: [Int?],
  coverage: Coverage,
) -> Repair {
  proved require is_rising(staying.items), is_rising(moving.items), staying.is_counted_by(trusted)
  proved require kind is :merge or every item in staying.items { not moving.items.has(item) }
  claim result.kind == kind and result.staying == staying.items and result.moving == moving.items
  claim is_made_from(result, trusted, coverage)

  (matches, others) = staying.pairs_with(moving.items, trusted)
  change = match kind {
    :merge => PairCounts { correct: matches, missed: -matches, wrong: others, apart: -others }
    :split => PairCounts { correct: -matches, missed: matches, wrong: -others, apart: others }
  }

  Repair { kind, staying: staying.items, moving: moving.items, change, coverage }
}

// Makes the repair in the proposed labels, which may have changed since it was suggested, so long
// as it still `fits`. If it fails, it changes nothing.
//
// A split gives `new_label` to the moving items. A merge keeps a label that's there, and only needs
// the new one to join two unassigned items.
pub fn Repair.apply<Label: Equal + Copy>(self, edit labels: [Label?], new_label: Label)
    fails RepairRefused {
  from new_label

  claim if fails { labels == old labels }
  claim if succeeds { @turns(old labels, labels) }
  claim if succeeds {
    labels == @made_in(old labels, @label_kept_in(old labels) else new_label)
  }

  // A merge leaves no item of either group behind, and a split moves only its moving items.
  claim if succeeds and @kind is :merge {
    every item in 0..labels.size {
      together(labels, @staying[0], item) == @has_in_a_group(old labels, item)
    }
  }

  claim if @kind is :split {
    every item, label in old labels { labels[item] == label or @moving.has(item) }
  }

  // Items outside its groups keep their labels, and so do those in a staying group that has one.
  claim every item, label in old labels {
    labels[item] == label
      or together(old labels, @moving[0], item)
      or (item == @staying[0] and label is none)
  }

  // It's refused for these two reasons, and no other.
  claim if not @fits_in(old labels) {
    fails :groups_changed
  } else if @needs_label_in(old labels) and (old labels).any(label => label == new_label) {
    fails :label_in_use
  } else {
    succeeds
  }

  members = @members_if_it_fits(labels) else fail :groups_changed
  match @kind {
    :merge => {
      label = copy labels[@staying[0]] else labels[@moving[0]] else unused(new_label, labels)
      relabel(edit labels, members, label)
    }
    :split => relabel(edit labels, @moving, unused(new_label, labels))
  }
}

// Whether there are at least as many items as it was suggested for, its groups still have all those
// that it lists, and a merge's are still two. They may have gained items, but none that its trusted
// set judged, since that would break its promise.
pub fn Repair.fits<Label: Equal>(self, labels: [Label?]) -> Bool {
  claim result == @fits_in(labels)

  @members_if_it_fits(labels) is not none
}

// All the items that are now in its groups.
fn Repair.members_if_it_fits<Label: Equal>(self, labels: [Label?]) -> List<Int>? {
  claim (result is not none) == @fits_in(labels)
  claim if result is some(members) {
    every item in 0..labels.size { members.has(item) == @has_in_a_group(labels, item) }
  }

  (stays, moves) = (@staying[0], @moving[0])
  if labels.size < @coverage.item_count
      or is_with(labels, stays, moves) != (@kind is :split)
      or not @moving.all(item => is_with(labels, moves, item))
      or not @staying.all(item => is_with(labels, stays, item)) {
    return none
  }

  var members = group_of(labels, stays)
  if @kind is :merge { members += group_of(labels, moves) }

  // A merge's two groups share no item, so none is counted twice.
  prove are_items(members, labels.size)
  prove are_listed_members(@staying.value + @moving.value, self, members)
  if intruder_in(self, members, @staying, @moving) is none { members } else { none }
}

fn group_of<Label: Equal>(labels: [Label?], item: Int) -> List<Int> {
  claim are_items(result, labels.size)
  claim every other in 0..labels.size { result.has(other) == together(labels, item, other) }

  if labels[item] is none { return [item] }
  var members = List<Int>()
  for other, label in labels {
    invariant are_items(members, other)
    invariant every done in 0..other { members.has(done) == together(labels, item, done) }

    if label == labels[item] { members.push(other) }
  }

  members
}

// An intruder is a judged item that the repair doesn't list. In one of its groups, it would be in
// pairs that the repair changes and didn't promise.
pub fn is_intruder(repair: Repair, item: Int) -> Bool {
  claim result == repair.leaves_out(item)

  repair.coverage.has(item)
    and not is_among(repair.staying, item)
    and not is_among(repair.moving, item)
}

// Whether they judge the same items. It's also false if finding out could take longer than
// searching a group of this size.
pub fn are_seen_to_judge_alike(a: Repair, b: Repair, group_size: Size) -> Bool {
  a.coverage.compares_as_fast_as_counting(group_size) and a.coverage.words == b.coverage.words
}

fn is_among(side: [Int], item: Int) -> Bool {
  claim if is_rising(side) { result == side.has(item) }

  side.get(side.partition_point(other => other < item)) == item
}

// Looks for an intruder among `members`, which include all of `side` and any `other_side`. Counting
// is much quicker than searching the sides for each member, so that's tried first.
pub fn intruder_in(repair: Repair, members: [Int], side: [Int], other_side: [Int]) -> Int? {
  claim if result is some(item) { members.has(item) and repair.leaves_out(item) }
  claim if result is none and are_listed_members(side + other_side, repair, members) {
    every item in members { not repair.leaves_out(item) }
  }

  proof if are_listed_members(side + other_side, repair, members) {
    counts_rule_out_intruders(side + other_side, repair, members)
  }

  coverage = repair.coverage
  if members.size == side.size + other_side.size
      or coverage.count_in(members) == coverage.count_in(side) + coverage.count_in(other_side) {
    return none
  }

  members.first_where(item => is_intruder(repair, item))
}

fn unused<Label: Equal + Copy>(label: Label, labels: [Label?]) -> Label fails RepairRefused {
  if labels.any(other => other == label) { fail :label_in_use }
  label
}

fn relabel<Label: Equal + Copy>(edit labels: [Label?], items: [Int], label: Label) {
  from label

  claim every item, now in labels {
    now == if items.has(item) { some(label) } else { (old labels)[item] }
  }

  for item in items { labels[item] = label }
}

// Whether the repair lists these items, they're all members, and neither list has an item twice.
pub spec fn are_listed_members(items: [Int], repair: Repair, members: [Int]) -> Bool {
  items.all_distinct(item => item) and members.all_distinct(item => item) and every item in items {
    members.has(item) and (repair.staying.has(item) or repair.moving.has(item))
  }
}

proof fn counts_rule_out_intruders(items: [Int], repair: Repair, members: [Int]) {
  spec coverage = repair.coverage

  require are_listed_members(items, repair, members)

  claim if members.size == items.size
      or members.count(item => coverage.covers(item))
        == items.count(item => coverage.covers(item)) {
    every item in members { not repair.leaves_out(item) }
  }

  pigeonhole(items, item => item, members)
  pigeonhole(
    items.filter(item => coverage.covers(item)),
    item => item,
    members.filter(item => coverage.covers(item)),
  )
}

pub spec fn Repair.fits_in<Label: Exact + Equal>(self, labels: [Label?]) -> Bool {
  labels.size >= @coverage.item_count
    and @has_sides_in(labels)
    and every item in 0..labels.size { not (@has_in_a_group(labels, item) and @leaves_out(item)) }
}

// Whether each side is within a group, and that's the same group just for a split.
pub spec fn Repair.has_sides_in<Label: Exact + Equal>(self, labels: [Label?]) -> Bool {
  are_together(labels, @staying)
    and are_together(labels, @moving)
    and together(labels, @staying[0], @moving[0]) == (@kind is :split)
}

pub spec fn Repair.has_in_a_group<Label: Exact + Equal>(self, labels: [Label?], item: Int) -> Bool {
  together(labels, @staying[0], item) or together(labels, @moving[0], item)
}

// Whether this is a judged item that's on neither side.
pub spec fn Repair.leaves_out(self, item: Int) -> Bool {
  @coverage.covers(item) and not @staying.has(item) and not @moving.has(item)
}

// Whether a merge's sides are two whole groups, or a split's make up one.
pub spec fn Repair.has_groups_in<Label: Exact + Equal>(self, labels: [Label?]) -> Bool {
  are_sides(@staying, @moving, labels.size) and match @kind {
    :merge => is_whole_group(labels, @staying) and is_whole_group(labels, @moving)
    :split => every item in 0..labels.size {
      (@staying.has(item) or @moving.has(item)) == together(labels, @staying[0], item)
    }
  }
}

// Groups that haven't changed fit, and if every item is judged then no others do.
pub proof fn whole_groups_fit<Label: Exact + Equal>(
  repair: Repair,
  labels: [Label?],
  leaders: Leaders,
) {
  require leaders.proposed.size == labels.size
  require every a in 0..labels.size {
    every b in 0..labels.size {
      (leaders.proposed[a] == leaders.proposed[b]) == together(labels, a, b)
    }
  }

  claim if repair.has_groups_in(leaders.as_labels()) and repair.coverage.item_count == labels.size {
    repair.fits_in(labels)
  }

  claim if repair.fits_in(labels)
      and every item in 0..labels.size { repair.coverage.covers(item) } {
    repair.has_groups_in(leaders.as_labels())
  }

  // The leaders group the items just as the labels do.
  prove repair.has_groups_in(leaders.as_labels()) == repair.has_groups_in(labels)
}

spec fn is_whole_group<Label: Exact + Equal>(labels: [Label?], items: [Int]) -> Bool {
  items.size > 0
    and are_items(items, labels.size)
    and every item in 0..labels.size { items.has(item) == together(labels, items[0], item) }
}

spec fn Repair.needs_label_in<Label>(self, labels: [Label?]) -> Bool {
  @kind is :split
    or (labels.get(@staying[0]) is some(none) and labels.get(@moving[0]) is some(none))
}

// The label that the moving items get, or none if they need a new one.
pub spec fn Repair.label_kept_in<Label: Exact>(self, labels: [Label?]) -> Label? {
  if @kind is :split { return none }
  if labels.get(@staying[0]) is some(some(label)) { return label }
  if labels.get(@moving[0]) is some(some(label)) { label } else { none }
}

// The labels once a split's moving items, or all of a merge's two groups, have been given this one.
pub spec fn Repair.made_in<Label: Exact + Equal>(self, labels: [Label?], label: Label) -> [Label?] {
  claim result.size == labels.size

  moved = match @kind {
    :merge => group_in(labels, @staying[0]) + group_in(labels, @moving[0])
    :split => @moving.value
  }

  relabeled(labels, moved, label)
}

spec fn group_in<Label: Exact + Equal>(labels: [Label?], item: Int) -> [Int] {
  claim every other in 0..labels.size { result.has(other) == together(labels, item, other) }

  range_list(0, labels.size).filter(other => together(labels, item, other))
}

spec fn relabeled<Label: Exact + Equal>(labels: [Label?], items: [Int], label: Label) -> [Label?] {
  claim result.size == labels.size
  claim every item, now in result {
    now == if items.has(item) { some(label) } else { labels[item] }
  }

  last = labels.last() else return []
  rest = labels[..labels.size - 1]
  relabeled(rest, items, label) + [if items.has(rest.size) { some(label) } else { last }]
}

pub spec fn Repair.is_merge_of(self, a: [Int], b: [Int]) -> Bool {
  @kind is :merge
    and ((@staying.value == a and @moving.value == b)
      or (@staying.value == b and @moving.value == a))
}

// Whether each of these items is on just one side, and no other item is on either.
pub spec fn Repair.is_split_of(self, items: [Int]) -> Bool {
  @kind is :split
    and (every item in items { @staying.has(item) != @moving.has(item) })
    and (every item in @staying { items.has(item) })
    and every item in @moving { items.has(item) }
}

// Whether `after` is `before` with this repair made, and no other items brought together or parted.
pub spec fn Repair.turns<Label: Exact + Equal>(self, before: [Label?], after: [Label?]) -> Bool {
  @fits_in(before) and after.size == before.size and every a in 0..before.size {
    every b in 0..before.size {
      together(after, a, b) == match @kind {
        :merge =>
          together(before, a, b) or (@has_in_a_group(before, a) and @has_in_a_group(before, b))
        :split => together(before, a, b) and @moving.has(a) == @moving.has(b)
      }
    }
  }
}

// Whether its coverage is exactly this trusted set's, as every suggested repair's is.
pub spec fn Repair.knows_items_in(self, trusted: [Int?]) -> Bool { @coverage.is_of(trusted) }

// The weaker condition that's all a promise needs. It also holds of a repair that takes every item
// as judged, like the rival in `no_better_repair_is_left_out`.
pub spec fn Repair.watches_judged_in(self, trusted: [Int?]) -> Bool { @coverage.includes(trusted) }

// Whether it's what `priced` makes from these two.
pub spec fn is_made_from(repair: Repair, trusted: [Int?], coverage: Coverage) -> Bool {
  repair.is_priced_by(trusted) and identical(repair.coverage, coverage)
}

// Whether the promise is for just the judged pairs across the two sides.
pub spec fn Repair.is_priced_by(self, trusted: [Int?]) -> Bool {
  sign = if @kind is :merge { 1 } else { -1 }
  matches = pairs_across(@staying, @moving, (a, b) => leaders_say(trusted, a, b, true))
  others = pairs_across(@staying, @moving, (a, b) => leaders_say(trusted, a, b, false))
  @change.correct == sign * matches
    and @change.missed == -sign * matches
    and @change.wrong == sign * others
    and @change.apart == -sign * others
}
