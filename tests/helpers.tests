import random
import regroup { Comparison, Tuning, compare, compare_runs }
import ./model { Labels }
import ./tuning_model { Trial }

pub fn proposal(letters: Str) -> List<Int?> { Labels.spelled(letters, "").proposed }

pub fn names(letters: Str) -> List<Int> { letters.bytes.map(letter => Int(letter)) }

pub fn graded(labels: Labels) -> Comparison { compare(labels.proposed, labels.trusted) }

pub fn spelled(proposed: Str, trusted: Str) -> Comparison {
  graded(Labels.spelled(proposed, trusted))
}

pub fn tuned(trial: Trial) -> Tuning {
  compare_runs(trial.before.proposed, trial.after.proposed, trial.before.trusted)
}

pub fn spelled_tuning(before: Str, after: Str, trusted: Str) -> Tuning {
  tuned(Trial.spelled(before, after, trusted))
}

// Whether two scores are both none, or differ only by rounding.
pub fn is_close(actual: F64?, expected: F64?) -> Bool {
  if actual is some(a) and expected is some(b) { (a - b).abs() < 1e-12 } else { actual == expected }
}

// The labels with their proposed side in each of its possible orders, which is what chance means.
pub fn shuffles(labels: Labels) -> List<Labels> {
  var all: List<Labels> = [labels]
  for last in 1..labels.proposed.size {
    all = all.flat_map(earlier => List.filled_by(last + 1, other => {
      var shuffled = copy earlier
      shuffled.proposed.swap(other, last)
      shuffled
    }))
  }

  all
}

pub fn random_labels(edit rng: random.Rng, size: Int) -> Labels {
  var proposed = "", trusted = ""
  for _ in 0..size {
    proposed.push("aabc--"[rng.below(6)])
    trusted.push("xxxyz-?"[rng.below(7)])
  }

  Labels.spelled(proposed, trusted)
}

// The labels some time later: a few unjudged records have arrived, and a few items have moved.
pub fn drifted(labels: Labels, edit rng: random.Rng) -> Labels {
  var later = copy labels
  choices = proposal("aabcd-")
  for _ in 0..rng.below(4) {
    later.proposed.push(choices[rng.below(choices.size)])
    later.trusted.push(:unjudged)
  }

  for _ in 0..rng.below(3) {
    later.proposed[rng.below(later.proposed.size)] = choices[rng.below(choices.size)]
  }

  later
}
