// Whether a tuning made things better or worse, or it's unclear.
import regroup { Conclusion, PairChanges, Tuning, Verdict, compare_runs }
import ./helpers { is_close, spelled_tuning, tuned }
import ./model { Labels }
import ./tuning_model { Trial, TunedItem, gain_of }

fn summary(before: Str, after: Str, trusted: Str) -> Text {
  tuning = spelled_tuning(before, after, trusted)
  "{tuning.gain()} against {tuning.margin.to_fixed(2)}: {tuning.conclusion.name}"
}

test "the margin and the conclusion follow from the groups' gains" (items: List<TunedItem>) {
  trial = Trial.of(items)
  margin = 2.0 * F64(trial.touched().sum(entry => gain_of(entry.changes).pow(2))).sqrt()
  gain = F64(gain_of(trial.changes()))
  tuning = tuned(trial)
  expect is_close(tuning.margin, margin)
  expect (tuning.conclusion is :better) == (gain > margin)
  expect (tuning.conclusion is :worse) == (gain < -margin)
}

test "a gain inside the margin is unclear" {
  expect summary("aa--", "--bb", "xxyy") == "0 against 2.83: unclear"
  expect summary("aaabbc-dd", "ppqqqrrss", "xxyyy--zz") == "3 against 9.38: unclear"
  expect summary("aaabb", "-ppp-", "xx?yy") == "-3 against 5.66: unclear"
}

test "no change has no margin, and is unclear" {
  expect summary("aaa-bb", "ppqrss", "xx?-yy") == "0 against 0.00: unclear"
  expect summary("", "", "") == "0 against 0.00: unclear"
}

test "five pairs that were mended or broken are enough, and four aren't" {
  expect summary("----------", "aabbccddee", "vvwwxxyyzz") == "5 against 4.47: better"
  expect spelled_tuning("----------", "aabbccddee", "vvwwxxyyzz").mended == 5
  expect summary("aabbccddee", "----------", "vvwwxxyyzz") == "-5 against 4.47: worse"
  expect spelled_tuning("aabbccddee", "----------", "vvwwxxyyzz").broken == 5
  expect summary("--------", "aabbccdd", "vvwwxxyy") == "4 against 4.00: unclear"
  expect summary("aabbccdd", "--------", "vvwwxxyy") == "-4 against 4.00: unclear"
}

test "a gain that's all inside one proposed group can be better" {
  expect summary("a".repeat(17), "-".repeat(17), "-".repeat(17)) == "136 against 131.94: better"
  expect summary("a".repeat(16), "-".repeat(16), "-".repeat(16)) == "120 against 120.00: unclear"
}

test "mending a large trusted group as well can turn better into unclear" {
  (before, trusted) = ("--------------", "vvwwxxyyzzuuuu")
  expect summary(before, "aabbccddee----", trusted) == "5 against 4.47: better"
  expect summary(before, "aabbccddeeffff", trusted) == "11 against 12.81: unclear"
}

// The other items are labeled alike in both runs, and apart from those of trusted group 0.
test "any change that's all inside one trusted group is unclear" (items: List<TunedItem>) {
  var trial = Trial.of(items)
  for item, verdict in trial.before.trusted {
    if verdict is :group(0) { continue }
    label = trial.before.proposed[item].map(name => 100 + name)
    trial.before.proposed[item] = label
    trial.after.proposed[item] = label
  }

  expect tuned(trial).conclusion == :unclear
}

test "a gain that's all from one group is unclear, even if its square passes 64 bits" {
  expect summary("----------", "aaaaaaaaaa", "xxxxxxxxxx") == "45 against 90.00: unclear"
  tuning = tuned(Trial {
    before: Labels.numbered(100_000, item => item, _ => 0),
    after: Labels.numbered(100_000, _ => 0, _ => 0),
  })

  expect tuning.margin == 9_999_900_000.0 and tuning.conclusion == :unclear
}

test "renaming the groups in any of the lists changes nothing" (items: List<TunedItem>, shift: u8) {
  trial = Trial.of(items)
  before = trial.before.proposed.map(label => label.map(name => "group {(name + shift) % 4}"))
  after = List.filled_by(items.size, item => some(trial.after.proposed[item] else (100 + item)))
  trusted = List.filled_by(items.size, item => match trial.before.trusted[item] {
    :group(name) => Verdict.group(3 - name)
    :alone => Verdict.group(100 + item)
    :unjudged => Verdict<Int>.unjudged
  })

  expect compare_runs(before, after, trusted) == tuned(trial)
}

// All that doesn't name an item.
fn figures(tuning: Tuning) -> (PairChanges, List<PairChanges>, Int, Int, F64, Conclusion) {
  by_group = tuning.groups.map(group => group.changes)
  (tuning.changes, by_group, tuning.broken, tuning.mended, tuning.margin, tuning.conclusion)
}

test "unjudged items change no count, margin or conclusion" (items: List<TunedItem>) {
  judged = items.filter(item => item.trusted is not :unjudged)
  expect figures(tuned(Trial.of(items))) == figures(tuned(Trial.of(judged)))
}
