// A repair doesn't fit labels that have fewer items than it was suggested for.
import random
import regroup { Applied, PairCounts, Repair, apply_all }
import ./helpers {
  gives, graded, is_refused, names, only_repair, proposal, random_labels, repairs_around, sides,
  split_then_merge,
}

test "a repair is refused once a record has been deleted" {
  merge = only_repair("abcd", "wxxy")
  expect sides(merge) == ([1], [2]) and is_refused(merge, "bcd")
  var labels = proposal("bcd")
  expect apply_all([merge], edit labels, names("n"))
    == Applied { outcomes: [:skipped], change: PairCounts {} }
  expect gives(merge, "abcde", "abbde") and gives(merge, "-bcd", "-bbd")
}

test "a repair is refused even if the deleted record wasn't judged" {
  merge = only_repair("abcd", "?xx?")
  expect sides(merge) == ([1], [2]) and is_refused(merge, each("bcd", "abc"))
}

test "a split that's skipped for a deleted record needs no new label" {
  split = only_repair("aaab", "xxy?")
  var labels = proposal("aaa")
  expect sides(split) == ([0, 1], [2]) and is_refused(split, "aaa")
  expect apply_all([split], edit labels, []).outcomes == [:skipped] and labels == proposal("aaa")
}

test "repairs of items that are gone are skipped" {
  before = proposal(each("aaa", "aaaa", ""))
  var labels = copy before
  applied = apply_all(split_then_merge(), edit labels, [])
  expect applied == Applied { outcomes: [:skipped, :skipped], change: PairCounts {} }
  expect labels == before
}

test "each repair in a list goes by the number of items that it was suggested for" {
  repairs = [only_repair("aabc", "xxx?"), only_repair("aab", "xxx")]
  expect repairs.all(merge => sides(merge) == ([0, 1], [2]))
  var labels = proposal("aab")
  applied = apply_all(repairs, edit labels, names("n"))
  expect applied.outcomes == [:skipped, :made] and labels == proposal("aaa")
  expect applied.change == PairCounts { correct: 2, missed: -2 }
}

// Each record keeps its own verdict, so the model sees the pairs that were really joined or parted.
test "whichever records were deleted, the pair counts change by the total reported" (seed: u32) {
  var rng = random.new(seed)
  var labels = random_labels(edit rng, 4 + rng.below(10)), repairs = List<Repair>()
  for _ in 0..=rng.below(3) {
    repairs += repairs_around(labels, edit rng)
    deleted = rng.below(labels.proposed.size)
    labels.proposed.remove(deleted)
    labels.trusted.remove(deleted)
  }

  repairs += graded(labels).repairs(4)
  before = labels.pairs()
  applied = apply_all(repairs, edit labels.proposed, List.filled_by(repairs.size, at => 1000 + at))
  expect labels.pairs() == before.plus(applied.change)
}
