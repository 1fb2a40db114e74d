// A slow, plain version that's written from the spec's words, and calls nothing of the package's.
import regroup { Overlap, PairCounts, Repair, Verdict }

// There are few labels, so that generated groups overlap.
pub type Label = Int where 0 <= it <= 3
pub data Item { proposed: Label?, trusted: Verdict<Label> }

pub data Labels { proposed: List<Int?>, trusted: List<Verdict<Int>> }

pub fn Labels.of(items: [Item]) -> Labels {
  var labels = Labels { proposed: [], trusted: [] }
  for item in items {
    labels.proposed.push(item.proposed.map(label => Int(label)))
    labels.trusted.push(match item.trusted {
      :group(label) => :group(label)
      :alone => :alone
      :unjudged => :unjudged
    })
  }

  labels
}

// Each character is an item's label. "-" is unassigned or alone, and "?" is unjudged.
pub fn Labels.spelled(proposed: Str, trusted: Str) -> Labels {
  var labels = Labels { proposed: [], trusted: [] }
  for c in proposed.bytes {
    labels.proposed.push(if c == '-' { none } else { Int(c) })
  }

  for c in trusted.bytes {
    labels.trusted.push(match c {
      '-' => :alone
      '?' => :unjudged
      else => :group(Int(c))
    })
  }

  labels
}

pub fn Labels.judged(self) -> List<Int> {
  List.filled_by(@trusted.size, item => Int(item)).filter(item => @trusted[item] is not :unjudged)
}

pub fn Labels.proposes(self, a: Int, b: Int) -> Bool {
  a == b or (@proposed[a] is some(x) and @proposed[b] is some(y) and x == y)
}

pub fn Labels.trusts(self, a: Int, b: Int) -> Bool {
  a == b or (@trusted[a] is :group(x) and @trusted[b] is :group(y) and x == y)
}

pub fn Labels.pairs(self) -> PairCounts {
  var counts = PairCounts {}
  judged = @judged()
  for at, a in judged {
    for b in judged[..at] {
      match (@proposes(a, b), @trusts(a, b)) {
        (true, true) => counts.correct += 1
        (true, false) => counts.wrong += 1
        (false, true) => counts.missed += 1
        (false, false) => counts.apart += 1
      }
    }
  }

  counts
}

// Tries the first item of each proposed group against the first of each trusted one.
pub fn Labels.overlaps(self) -> List<Overlap> {
  var overlaps = List<Overlap>()
  judged = @judged()
  firsts = judged.filter(item => not judged.any(other => other < item and @trusts(other, item)))
  for group in @groups() {
    for first in firsts {
      size = judged.count(item => group.has(item) and @trusts(first, item))
      if size > 0 {
        overlaps.push(Overlap { proposed_item: group[0], trusted_item: first, size })
      }
    }
  }

  overlaps
}

pub fn mean(values: [F64]) -> F64? {
  var total = 0.0
  for value in values { total += value }
  if values.is_empty() { none } else { total / F64(values.size) }
}

// How many judged items are with this one in the proposal, in the trusted set, and in both.
pub data Company { proposed: F64, trusted: F64, both: F64 }

pub fn Labels.company(self, item: Int) -> Company {
  judged = @judged()
  Company {
    proposed: F64(judged.count(other => @proposes(item, other))),
    trusted: F64(judged.count(other => @trusts(item, other))),
    both: F64(judged.count(other => @proposes(item, other) and @trusts(item, other))),
  }
}

// The mean surprise at which group an item is in, where `size_of` picks the grouping.
pub fn Labels.entropy(self, size_of: fn(Company) -> F64) -> F64 {
  judged = @judged()
  mean(judged.map(item => -(size_of(@company(item)) / F64(judged.size)).ln())) else 0.0
}

// Items that are all assigned and judged, with labels that follow from their positions.
pub fn Labels.numbered(size: Int, proposed: fn(Int) -> Int, trusted: fn(Int) -> Int) -> Labels {
  var labels = Labels { proposed: [], trusted: [] }
  for item in 0..size {
    labels.proposed.push(proposed(item))
    labels.trusted.push(:group(trusted(item)))
  }

  labels
}

// The items of each proposed group, judged or not.
pub fn Labels.groups(self) -> List<List<Int>> {
  var groups = List<List<Int>>()
  for item in 0..@proposed.size {
    if groups.find_where(group => @proposes(group[0], item)) is some(at) {
      groups[at].push(item)
    } else {
      groups.push([item])
    }
  }

  groups
}

// The most of these items that are from one trusted group.
pub fn Labels.largest_part(self, items: [Int]) -> Int {
  grouped = items.filter(item => @trusted[item] is :group(_))
  grouped.map(item => grouped.count(other => @trusts(item, other))).max() else 0
}

// How many fewer pairs are wrong if these items are made a group of their own.
pub fn Labels.gain_by_grouping(self, items: [Int]) -> Int {
  var changed = copy self
  for item in items { changed.proposed[item] = -1 }
  (before, after) = (@pairs(), changed.pairs())
  before.wrong + before.missed - after.wrong - after.missed
}

// The gain of each group's best split, by trying every way to cut it in two.
pub fn Labels.split_gains(self) -> List<Int> {
  @groups().filter_map(group => {
    var subsets: List<List<Int>> = [[]]
    for item in group[1..] { subsets += subsets.map(subset => subset + [item]) }
    subsets.map(subset => @gain_by_grouping(subset)).max()
  })
}

// The gain of every merge.
pub fn Labels.merge_gains(self) -> List<Int> {
  var gains = List<Int>()
  groups = @groups()
  for at, group in groups {
    for other in groups[..at] { gains.push(@gain_by_grouping(group + other)) }
  }

  gains
}

// The items that are in one item's proposed group, judged or not.
pub fn Labels.group_of(self, item: Int) -> List<Int> {
  List.filled_by(@proposed.size, other => Int(other)).filter(other => @proposes(item, other))
}

// The labels after a repair, whatever its groups have gained. It's none if there are fewer items
// than it was suggested for, a group has lost a listed item, or a merge's sides are in one group.
pub fn Labels.repaired(self, repair: Repair, suggested_for: Labels, new_label: Int) -> Labels? {
  if @proposed.size < suggested_for.proposed.size { return none }
  (staying, moving) = (repair.staying.value, repair.moving.value)
  (stays, moves) = (@group_of(staying[0]), @group_of(moving[0]))
  if staying.any(item => not stays.has(item)) or moving.any(item => not moves.has(item)) {
    return none
  }

  var after = copy self
  match repair.kind {
    :merge => {
      if stays == moves { return none }
      kept = @proposed[staying[0]] else @proposed[moving[0]] else new_label
      for item in stays + moves { after.proposed[item] = kept }
    }
    :split => {
      if stays != moves { return none }
      for item in moving { after.proposed[item] = new_label }
    }
  }

  after
}
