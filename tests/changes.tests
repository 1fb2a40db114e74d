// The pairs that changed between two runs.
import regroup { RunSizesDiffer, Verdict, compare_runs }
import ./helpers { graded, spelled, spelled_tuning, tuned }
import ./tuning_model { Trial, TunedItem, counts }

test "the changes match a look at every pair" (items: List<TunedItem>) {
  trial = Trial.of(items)
  expect tuned(trial).changes == trial.changes()
}

test "the changes account for the two runs' pair counts" (items: List<TunedItem>) {
  trial = Trial.of(items)
  (before, after) = (graded(trial.before).pairs(), graded(trial.after).pairs())
  changes = tuned(trial).changes
  expect after.correct - before.correct == changes.found - changes.lost
  expect after.wrong - before.wrong == changes.introduced - changes.cleared
  expect changes.gain() == before.errors() - after.errors()
}

test "runs with the same scores can still differ" {
  expect spelled("aa--", "xxyy").pairs() == spelled("--bb", "xxyy").pairs()
  tuning = spelled_tuning("aa--", "--bb", "xxyy")
  expect tuning.changes == counts(1, 1, 0, 0) and tuning.gain() == 0
}

test "the gain is found plus cleared, less lost and introduced" {
  helped = spelled_tuning("aaabbc-dd", "ppqqqrrss", "xxyyy--zz")
  expect helped.changes == counts(2, 0, 2, 1) and helped.gain() == 3
  harmed = spelled_tuning("aaabb", "-ppp-", "xx?yy")
  expect harmed.changes == counts(0, 2, 0, 1) and harmed.gain() == -3
  expect spelled_tuning("aabb", "abab", "wxyz").changes == counts(0, 0, 2, 2)
}

test "an unjudged item that moves is no change" {
  expect spelled_tuning("aaa-bb", "ppqrss", "xx?-yy").changes == counts(0, 0, 0, 0)
  expect spelled_tuning("", "", "").changes == counts(0, 0, 0, 0)
}

test "each of the three lists may have its own type of label" {
  before: List<(Int, Int)?> = [(1, 2), (1, 2), none]
  after: List<Text?> = ["a", "b", "b"]
  trusted: List<Verdict<Bool>> = [:group(true), :group(false), :group(false)]
  expect compare_runs(before, after, trusted).changes == counts(1, 0, 1, 0)
}

test "three lists are refused unless they're the same size" {
  expect spelled_tuning("aa--", "--b", "xxyy") fails RunSizesDiffer {
    before: 4,
    after: 3,
    trusted: 4,
  }

  expect spelled_tuning("a", "bb", "xx") fails RunSizesDiffer { before: 1, after: 2, trusted: 2 }
  expect spelled_tuning("a", "b", "") fails RunSizesDiffer { before: 1, after: 1, trusted: 0 }
  expect "{RunSizesDiffer { before: 4, after: 3, trusted: 5 }}"
    == "there are 4 labels from before, 3 from after and 5 trusted ones"
}
