// Applies long lists of repairs to a million items with texts as labels, and checks what each list
// did and that it took about a second.
import random
import regroup { PairCounts, Repair, Verdict, compare }
import ./timing { Timed, timed }

const size = 1_000_000

// This leaves room for a slow machine. One by one, these lists take many times as long.
const time_limit = 5s

data Labels { proposed: List<Text?>, trusted: List<Verdict<Int>> }

fn Labels.of(proposed_of: fn(Int) -> Int?, trusted_of: fn(Int) -> Int) -> Labels {
  Labels {
    proposed: List.filled_by(size, item => proposed_of(item).map(group => "customer {group}")),
    trusted: List.filled_by(size, item => Verdict.group(trusted_of(item))),
  }
}

// A record arrives, which the trusted set doesn't cover, and joins this item's group.
fn Labels.add_record_to(edit self, item: Int) {
  @proposed.push(copy @proposed[item])
  @trusted.push(:unjudged)
}

fn Labels.best(self, count: Int) -> List<Repair> {
  repairs = compare(@proposed, @trusted).repairs(count)
  if repairs.size != count { panic("there are too few repairs") }
  repairs
}

fn follow(shape: Str, repairs: [Repair], labels: Labels, new_labels: [Text]) -> Timed<Text> {
  list = timed(repairs, labels.proposed, new_labels)
  list.check_time(shape, time_limit)
  before = compare(labels.proposed, labels.trusted).pairs()
  if compare(list.labels, labels.trusted).pairs() != before.plus(list.applied.change) {
    panic("the list broke its promise")
  }

  list
}

fn many_small_repairs() {
  var rng = random.new(1)
  labels = Labels.of(
    item => if rng.chance(0.05) { rng.below(size) / 4 } else { item / 4 },
    item => item / 4,
  )
  new_labels = List.filled_by(45_000, at => "new {at}")
  list = follow("small groups with slips", labels.best(45_000), labels, new_labels)
  if list.made() == 0 { panic("no repair was made") }
}

// Each trusted group of four is proposed as a three and a one, and each one then gains a record.
fn merges_of_groups_that_have_grown() {
  var labels = Labels.of(item => item / 4 * 2 + Int(item % 4 == 3), item => item / 4)
  merges = labels.best(45_000)
  for item in 3..size by 4 { labels.add_record_to(item) }
  list = timed(merges, labels.proposed, [])
  list.check_time("small groups that have grown", time_limit)
  if list.made() != 45_000 { panic("every merge fits") }

  var sizes = Map<Text?, Int>()
  for label in list.labels { sizes.increment(label) }
  if merges.any(merge => sizes[list.labels[merge.staying[0]]] != 5) {
    panic("a merge didn't leave a group of five")
  }
}

fn merges_of_one_huge_group() {
  var labels = Labels.of(item => if item < 1000 { none } else { 0 }, _ => 0)
  merges = labels.best(1000)
  list = follow("one huge group and its strays", merges, labels, [])
  if list.applied.outcomes[0] is :skipped or list.made() != 1 { panic("just the first merge fits") }
  if list.applied.change != (PairCounts { correct: 999_000, missed: -999_000 }) {
    panic("the total is wrong")
  }

  var grown = copy labels
  grown.add_record_to(size - 1)
  if follow("a huge group that has grown", merges, grown, []).applied != list.applied {
    panic("a new record changed what was made")
  }

  labels.proposed.swap(0, size - 1)
  stale = follow("a huge group whose last item was swapped", merges, labels, [])
  if stale.made() != 0 { panic("no merge fits") }
}

// Two trusted sets disagree about item 0, so each merge is made, and then undone by a split.
fn merges_that_are_undone() {
  var labels = Labels.of(item => min(item, 1), _ => 0)
  both = labels.best(1) + Labels.of(_ => 0, item => min(item, 1)).best(1)
  repairs = List.filled_by(1000, at => both[at % 2])
  new_labels: List<Text> = List.filled(500, "stray")
  list = timed(repairs, labels.proposed, new_labels)
  list.check_time("a huge group that's merged and split in turn", time_limit)
  if list.made() != 1000 { panic("every repair fits") }

  labels.proposed = list.labels
  labels.add_record_to(1)
  grown = timed(repairs, labels.proposed, new_labels)
  grown.check_time("the same, once it has grown", time_limit)
  if grown.applied != list.applied { panic("a new record changed what was made") }
}

fn skip_all(shape: Str, repairs: [Repair], labels: Labels) {
  list = timed(repairs, labels.proposed, [])
  list.check_time(shape, time_limit)
  if list.made() != 0 or list.labels != labels.proposed { panic("no repair fits") }
}

// Group 0 is trusted to be with the small pieces that follow it, and group 1 has the other items.
fn pieces_of_a_huge_group(start: Int, end: Int, piece_size: Int) -> Labels {
  Labels.of(
    item => if item < start { 0 } else if item < end { 2 + (item - start) / piece_size } else { 1 },
    item => Int(item >= end),
  )
}

fn merges_of_pairs_that_were_parted() {
  labels = pieces_of_a_huge_group(400_000, 490_000, 2)
  merges = labels.best(45_000)
  for place in 0..2 {
    var later = copy labels
    for item in 400_000 + place..490_000 by 2 { later.proposed[item] = labels.proposed[size - 1] }
    skip_all("pairs that lost item {place} to a huge group", merges, later)
  }
}

fn merges_of_groups_that_were_halved() {
  var labels = pieces_of_a_huge_group(300_000, 900_000, 30), rng = random.new(1)
  merges = labels.best(20_000)
  for item in 300_000..900_000 {
    if rng.chance(0.5) { labels.proposed[item] = labels.proposed[size - 1] }
  }

  skip_all("small groups that lost half to a huge group", merges, labels)
}

fn main() {
  many_small_repairs()
  merges_of_groups_that_have_grown()
  merges_of_one_huge_group()
  merges_that_are_undone()
  merges_of_pairs_that_were_parted()
  merges_of_groups_that_were_halved()
}
