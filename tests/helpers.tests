import random
import regroup { Comparison, Repair, Tuning, apply_all, compare, compare_runs }
import ./model { Labels }
import ./tuning_model { Trial }

pub fn proposal(letters: Str) -> List<Int?> { Labels.spelled(letters, "").proposed }

pub fn names(letters: Str) -> List<Int> { letters.bytes.map(letter => Int(letter)) }

pub fn graded(labels: Labels) -> Comparison { compare(labels.proposed, labels.trusted) }

pub fn spelled(proposed: Str, trusted: Str) -> Comparison {
  graded(Labels.spelled(proposed, trusted))
}

pub fn only_repair(proposed: Str, trusted: Str) -> Repair {
  [repair] = spelled(proposed, trusted).repairs(9) else panic("there's one repair")
  repair
}

// For the labels "aaa--a", the split of item 2, and then the merge of 3 and 4.
pub fn split_then_merge() -> List<Repair> { spelled("aaa--a", "xx-yy?").repairs(9) }

// The staying items, and the moving ones.
pub fn sides(repair: Repair) -> (List<Int>, List<Int>) {
  (repair.staying.value, repair.moving.value)
}

// Whether it fits, and both `apply` and `apply_all` turn `before` into `after`.
pub fn gives(repair: Repair, before: Str, after: Str, new_label: u8 = 'n') -> Bool {
  var alone = proposal(before), listed = proposal(before)
  repair.apply(edit alone, Int(new_label))
  repair.fits(proposal(before))
    and apply_all([repair], edit listed, [Int(new_label)]).outcomes == [:made]
    and alone == proposal(after)
    and listed == proposal(after)
}

// Whether it doesn't fit, and both `apply` and `apply_all` leave the labels alone.
pub fn is_refused(repair: Repair, before: Str) -> Bool {
  var labels = proposal(before)
  repair.apply(edit labels, Int('n')) catch :groups_changed {
    return not repair.fits(labels)
      and apply_all([repair], edit labels, names("n")).outcomes == [:skipped]
      and labels == proposal(before)
  }

  false
}

pub fn tuned(trial: Trial) -> Tuning {
  compare_runs(trial.before.proposed, trial.after.proposed, trial.before.trusted)
}

pub fn spelled_tuning(before: Str, after: Str, trusted: Str) -> Tuning {
  tuned(Trial.spelled(before, after, trusted))
}

// Whether two scores are both none, or differ only by rounding.
pub fn is_close(actual: F64?, expected: F64?) -> Bool {
  if actual is some(a) and expected is some(b) { (a - b).abs() < 1e-12 } else { actual == expected }
}

// The labels with their proposed side in each of its possible orders, which is what chance means.
pub fn shuffles(labels: Labels) -> List<Labels> {
  var all: List<Labels> = [labels]
  for last in 1..labels.proposed.size {
    all = all.flat_map(earlier => List.filled_by(last + 1, other => {
      var shuffled = copy earlier
      shuffled.proposed.swap(other, last)
      shuffled
    }))
  }

  all
}

pub fn random_labels(edit rng: random.Rng, size: Int) -> Labels {
  var proposed = "", trusted = ""
  for _ in 0..size {
    proposed.push("aabc--"[rng.below(6)])
    trusted.push("xxxyz-?"[rng.below(7)])
  }

  Labels.spelled(proposed, trusted)
}

// The labels some time later: a few unjudged records have arrived, and a few items have moved.
pub fn drifted(labels: Labels, edit rng: random.Rng) -> Labels {
  var later = copy labels
  choices = proposal("aabcd-")
  for _ in 0..rng.below(4) {
    later.proposed.push(choices[rng.below(choices.size)])
    later.trusted.push(:unjudged)
  }

  for _ in 0..rng.below(3) {
    later.proposed[rng.below(later.proposed.size)] = choices[rng.below(choices.size)]
  }

  later
}

// Repairs for these labels, and for others that are a few repairs or swaps away. They come once in
// the order found, and again shuffled.
pub fn repairs_around(labels: Labels, edit rng: random.Rng) -> List<Repair> {
  var nearby = copy labels, repairs = List<Repair>()
  for round in 0..4 {
    if rng.chance(0.3) {
      nearby.proposed.swap(rng.below(labels.proposed.size), rng.below(labels.proposed.size))
    }

    found = graded(nearby).repairs(4)
    if found.first() is some(best) { best.apply(edit nearby.proposed, round) }
    repairs += found
  }

  var shuffled = copy repairs
  rng.shuffle(edit shuffled)
  if rng.chance(0.5) { repairs + shuffled } else { shuffled + repairs }
}
