// A slow, plain comparison of two runs, which looks at every pair and calls nothing of the
// package's.
import regroup { PairChanges, Verdict }
import ./model { Item, Label, Labels }

pub data TunedItem { before: Label?, after: Label?, trusted: Verdict<Label> }

// Two runs, each beside the same trusted set.
pub data Trial { before: Labels, after: Labels }

pub fn Trial.of(items: [TunedItem]) -> Trial {
  Trial {
    before: Labels.of(items.map(item => Item { proposed: item.before, trusted: item.trusted })),
    after: Labels.of(items.map(item => Item { proposed: item.after, trusted: item.trusted })),
  }
}

pub fn Trial.spelled(before: Str, after: Str, trusted: Str) -> Trial {
  Trial { before: Labels.spelled(before, trusted), after: Labels.spelled(after, trusted) }
}

pub fn counts(found: Int, lost: Int, cleared: Int, introduced: Int) -> PairChanges {
  PairChanges { found, lost, cleared, introduced }
}

type PairKind = correct | wrong | missed | apart

fn kind_in(labels: Labels, a: Int, b: Int) -> PairKind {
  match (labels.proposes(a, b), labels.trusts(a, b)) {
    (true, true) => :correct
    (true, false) => :wrong
    (false, true) => :missed
    (false, false) => :apart
  }
}

// The changes among the judged pairs a < b that pass the test.
pub fn Trial.changes_where(self, is_counted: fn(Int, Int) -> Bool) -> PairChanges {
  var changes = PairChanges {}
  judged = @before.judged()
  for at, b in judged {
    for a in judged[..at].filter(a => is_counted(a, b)) {
      match (kind_in(@before, a, b), kind_in(@after, a, b)) {
        (:missed, :correct) => changes.found += 1
        (:correct, :missed) => changes.lost += 1
        (:wrong, :apart) => changes.cleared += 1
        (:apart, :wrong) => changes.introduced += 1
        else => {}
      }
    }
  }

  changes
}

pub fn Trial.changes(self) -> PairChanges { @changes_where((_, _) => true) }

// What's said of a trusted group, apart from its examples. `exact` is for before and after.
pub data Entry { items: List<Int>, changes: PairChanges, exact: (Bool, Bool) }

pub fn gain_of(changes: PairChanges) -> Int {
  (changes.found + changes.cleared) - (changes.lost + changes.introduced)
}

pub fn Trial.trusted_groups(self) -> List<List<Int>> {
  var groups = List<List<Int>>()
  judged = @before.judged()
  for item in judged {
    groups.push_unique(judged.filter(other => @before.trusts(item, other)))
  }

  groups
}

fn is_exact_in(labels: Labels, items: [Int]) -> Bool {
  judged = labels.judged()
  labels.groups().any(group => group.filter(item => judged.has(item)) == items)
}

pub fn Trial.entry(self, items: [Int]) -> Entry {
  Entry {
    items,
    changes: @changes_where((a, b) => items.has(a) or items.has(b)),
    exact: (is_exact_in(@before, items), is_exact_in(@after, items)),
  }
}

pub fn Trial.touched(self) -> List<Entry> {
  @trusted_groups()
    .map(items => @entry(items))
    .filter(entry => entry.changes != counts(0, 0, 0, 0))
    .sorted_by(entry => (gain_of(entry.changes), entry.items[0]))
}
