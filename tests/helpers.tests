import regroup { Comparison, Tuning, compare, compare_runs }
import ./model { Labels }
import ./tuning_model { Trial }

pub fn proposal(letters: Str) -> List<Int?> { Labels.spelled(letters, "").proposed }

pub fn names(letters: Str) -> List<Int> { letters.bytes.map(letter => Int(letter)) }

pub fn graded(labels: Labels) -> Comparison { compare(labels.proposed, labels.trusted) }

pub fn spelled(proposed: Str, trusted: Str) -> Comparison {
  graded(Labels.spelled(proposed, trusted))
}

pub fn tuned(trial: Trial) -> Tuning {
  compare_runs(trial.before.proposed, trial.after.proposed, trial.before.trusted)
}

pub fn spelled_tuning(before: Str, after: Str, trusted: Str) -> Tuning {
  tuned(Trial.spelled(before, after, trusted))
}

// Whether two scores are both none, or differ only by rounding.
pub fn is_close(actual: F64?, expected: F64?) -> Bool {
  if actual is some(a) and expected is some(b) { (a - b).abs() < 1e-12 } else { actual == expected }
}

// The labels with their proposed side in each of its possible orders, which is what chance means.
pub fn shuffles(labels: Labels) -> List<Labels> {
  var all: List<Labels> = [labels]
  for last in 1..labels.proposed.size {
    all = all.flat_map(earlier => List.filled_by(last + 1, other => {
      var shuffled = copy earlier
      shuffled.proposed.swap(other, last)
      shuffled
    }))
  }

  all
}
