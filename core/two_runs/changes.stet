// The four ways in which a pair of items can change between two runs.
import ../labels { Verdict, leaders, leaders_say, together, trusted_leaders }
import ../lemmas/counting { pairs_same, pairs_where }
import ../scores/pairs { is_judged_as }

// How many pairs of judged items changed in each way.
pub data PairChanges {
  found: Int = 0,       // Missed before, and correct after.
  lost: Int = 0,        // Correct before, and missed after.
  cleared: Int = 0,     // Wrong before, and apart after.
  introduced: Int = 0,  // Apart before, and wrong after.
}

// The drop in wrong plus missed pairs.
pub fn PairChanges.gain(self) -> Int { @found + @cleared - @lost - @introduced }

// `gain`, in exact arithmetic.
pub spec fn exact_gain(changes: PairChanges) -> Int {
  (changes.found + changes.cleared) - (changes.lost + changes.introduced)
}

pub type ChangeKind = found | lost | cleared | introduced

pub fn count_for(changes: PairChanges, kind: ChangeKind) -> Int {
  match kind {
    :found => changes.found
    :lost => changes.lost
    :cleared => changes.cleared
    :introduced => changes.introduced
  }
}

// What the kinds mean: whether these labels change a pair in this way.
pub spec fn is_changed<B: Equal, A: Equal, T: Equal>(
  before: [B?],
  after: [A?],
  trusted: [Verdict<T>],
  kind: ChangeKind,
  a: Int,
  b: Int,
) -> Bool {
  opaque
  is_joined = not together(before, a, b) and together(after, a, b)
  is_parted = together(before, a, b) and not together(after, a, b)
  match kind {
    :found => is_joined and is_judged_as(trusted, a, b, true)
    :lost => is_parted and is_judged_as(trusted, a, b, true)
    :cleared => is_parted and is_judged_as(trusted, a, b, false)
    :introduced => is_joined and is_judged_as(trusted, a, b, false)
  }
}

pub spec fn pairs_changed<B: Equal, A: Equal, T: Equal>(
  before: [B?],
  after: [A?],
  trusted: [Verdict<T>],
  kind: ChangeKind,
) -> Int {
  pairs_where(trusted.size, (a, b) => is_changed(before, after, trusted, kind, a, b))
}

// All that's kept of the three lists of labels: each item's leader in each.
pub type Runs {
  pub readonly before: List<Int>,
  pub readonly after: List<Int>,
  pub readonly trusted: List<Int?>,
} where before.size == trusted.size and after.size == trusted.size
  claim every item, leader in @trusted {
    if leader is some(first) { 0 <= first <= item and @trusted[first] == first }
  }

pub fn runs_of<B: Key + Copy, A: Key + Copy, T: Key + Copy>(
  before: [B?],
  after: [A?],
  trusted: [Verdict<T>],
) -> Runs {
  claim result.stand_for(before, after, trusted)

  Runs { before: leaders(before), after: leaders(after), trusted: trusted_leaders(trusted) }
}

// Whether two items are both judged, and their pair changed in this way.
pub fn Runs.has_change(self, kind: ChangeKind, a: Int, b: Int) -> Bool {
  claim result == @is_change(kind, a, b)

  if @trusted[a] is none or @trusted[b] is none { return false }
  (were_together, are_together) = (@before[a] == @before[b], @after[a] == @after[b])
  is_match = @trusted[a] == @trusted[b]
  were_together != are_together and match kind {
    :found => is_match and are_together
    :lost => is_match and were_together
    :cleared => not is_match and were_together
    :introduced => not is_match and are_together
  }
}

// `has_change`, for any two numbers.
pub spec fn Runs.is_change(self, kind: ChangeKind, a: Int, b: Int) -> Bool {
  is_parted = kind is :lost | :cleared
  have_same_leader(@before, a, b) == is_parted
    and have_same_leader(@after, a, b) != is_parted
    and leaders_say(@trusted, a, b, kind is :found | :lost)
}

pub spec fn have_same_leader(groups: [Int], a: Int, b: Int) -> Bool {
  0 <= a < groups.size and 0 <= b < groups.size and groups[a] == groups[b]
}

pub spec fn Runs.total(self, kind: ChangeKind) -> Int {
  pairs_where(@trusted.size, (a, b) => @is_change(kind, a, b))
}

// Whether the leaders judge and group the items as these labels do.
pub spec fn Runs.stand_for<B: Equal, A: Equal, T: Equal>(
  self,
  before: [B?],
  after: [A?],
  trusted: [Verdict<T>],
) -> Bool {
  size = @trusted.size
  before.size == size and after.size == size and trusted.size == size and every a in 0..size {
    every b in 0..size {
      have_same_leader(@before, a, b) == together(before, a, b)
        and have_same_leader(@after, a, b) == together(after, a, b)
        and leaders_say(@trusted, a, b, true) == is_judged_as(trusted, a, b, true)
        and leaders_say(@trusted, a, b, false) == is_judged_as(trusted, a, b, false)
    }
  }
}

pub proof fn totals_count_labels<B: Equal, A: Equal, T: Equal>(
  runs: Runs,
  before: [B?],
  after: [A?],
  trusted: [Verdict<T>],
) {
  require runs.stand_for(before, after, trusted)
  claim every kind: ChangeKind {
    runs.total(kind) == pairs_changed(before, after, trusted, kind)
  } by {
    pairs_same(
      trusted.size,
      (a, b) => runs.is_change(kind, a, b),
      (a, b) => is_changed(before, after, trusted, kind, a, b),
    )
  }
}
