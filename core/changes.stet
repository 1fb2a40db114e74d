// The four ways in which a pair of items can change between two runs.
import ./labels { Verdict, leaders, trusted_leaders }

// How many pairs of judged items changed in each way.
pub data PairChanges {
  found: Int = 0,       // Missed before, and correct after.
  lost: Int = 0,        // Correct before, and missed after.
  cleared: Int = 0,     // Wrong before, and apart after.
  introduced: Int = 0,  // Apart before, and wrong after.
}

// The drop in wrong plus missed pairs.
pub fn PairChanges.gain(self) -> Int { @found + @cleared - @lost - @introduced }

pub type ChangeKind = found | lost | cleared | introduced

pub fn count_for(changes: PairChanges, kind: ChangeKind) -> Int {
  match kind {
    :found => changes.found
    :lost => changes.lost
    :cleared => changes.cleared
    :introduced => changes.introduced
  }
}

// All that's kept of the three lists of labels: each item's leader in each.
pub data Runs { before: List<Int>, after: List<Int>, trusted: List<Int?> }
  where before.size == trusted.size and after.size == trusted.size

pub fn runs_of<B: Key + Copy, A: Key + Copy, T: Key + Copy>(
  before: [B?],
  after: [A?],
  trusted: [Verdict<T>],
) -> Runs {
  Runs { before: leaders(before), after: leaders(after), trusted: trusted_leaders(trusted) }
}

// Whether two items are both judged, and their pair changed in this way.
pub fn Runs.has_change(self, kind: ChangeKind, a: Int, b: Int) -> Bool {
  if @trusted[a] is none or @trusted[b] is none { return false }
  (were_together, are_together) = (@before[a] == @before[b], @after[a] == @after[b])
  is_match = @trusted[a] == @trusted[b]
  were_together != are_together and match kind {
    :found => is_match and are_together
    :lost => is_match and were_together
    :cleared => not is_match and were_together
    :introduced => not is_match and are_together
  }
}
