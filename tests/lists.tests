// Applying a whole list of repairs in one call.
import random
import regroup { Applied, ListRefused, PairCounts, Repair, apply_all }
import ./helpers {
  drifted, graded, names, proposal, random_labels, repairs_around, spelled, split_then_merge,
}
import ./model { Labels }

test "new labels are taken in order, and those left over are ignored" {
  var labels = proposal("aaa--a")
  applied = apply_all(split_then_merge(), edit labels, names("nma"))
  expect applied.outcomes == [:made, :made] and labels == proposal("aanmma")
  expect applied.change == PairCounts { correct: 1, wrong: -2, missed: -1, apart: 2 }
}

test "a list that lacks a new label says why, and changes nothing" {
  var labels = proposal("aaa--a")
  expect apply_all(split_then_merge(), edit labels, names(each("", "n"))) fails :out_of_labels
  expect labels == proposal("aaa--a")
  expect apply_all(
    split_then_merge(),
    edit labels,
    names(each("nn", "na", "anm")),
  ) fails :label_in_use
  expect labels == proposal("aaa--a")
}

test "a repair whose group has changed is skipped, and takes no label" {
  var labels = proposal("aaa--b")
  applied = apply_all(split_then_merge(), edit labels, names("n"))
  expect applied.outcomes == [:skipped, :made] and labels == proposal("aaannb")
  expect applied.change == PairCounts { correct: 1, missed: -1 }
}

test "of the merges of one item, the first in the list is made" {
  merges = spelled("----", "xxyx").repairs(9)
  var labels = proposal("----")
  expect apply_all(merges, edit labels, names("n")).outcomes == [:made, :skipped, :skipped]
  expect labels == proposal("nn--")

  labels = proposal("----")
  expect apply_all(merges.reversed(), edit labels, names("n")).outcomes
    == [:made, :skipped, :skipped]
  expect labels == proposal("-n-n")
}

test "one group's merges can fill a short list, and a longer list makes more" {
  labels = Labels.spelled("a".repeat(1000) + "-".repeat(1000), "x".repeat(2000))
  (limit, made) = each((100, 1), (45_000, 139))
  var proposed = copy labels.proposed
  new_labels = List.filled_by(limit, at => 1000 + at)
  applied = apply_all(graded(labels).repairs(limit), edit proposed, new_labels)
  expect applied.outcomes.size == limit
  expect applied.outcomes.count(outcome => outcome is :made) == made
}

test "a label is free once a merge has emptied it, and not before" {
  repairs = spelled("aaabbccc", "xxxxxyyz").repairs(9)
  var labels = proposal("aaabbccc")
  expect apply_all(repairs.reversed(), edit labels, names("b")) fails :label_in_use
  expect apply_all(repairs, edit labels, names("b")).outcomes == [:made, :made]
  expect labels == proposal("aaaaaccb")
}

test "texts and borrowed labels can be repaired too" {
  var texts: List<Text?> = ["a", "a", "a", none, none, "a"]
  _ = apply_all(split_then_merge(), edit texts, ["n", "m"])
  expect texts == ["a", "a", "n", "m", "m", "a"]

  var borrowed: List<Str?> = ["a", "a", "a", none, none, "a"]
  _ = apply_all(split_then_merge(), edit borrowed, ["n", "m"])
  expect borrowed == ["a", "a", "n", "m", "m", "a"]
}

// What a list has to do, by `fits` and `apply` alone. Unlike a list, it doesn't undo a failure.
fn one_by_one(repairs: [Repair], edit labels: List<Int?>, new_labels: [Int]) -> Applied {
  var applied = Applied { outcomes: [], change: PairCounts {} }, left = new_labels.reversed()
  for repair in repairs {
    fits = repair.fits(labels)
    applied.outcomes.push(if fits { :made } else { :skipped })
    if not fits { continue }

    // It needs a new label if it uses the one that it's given.
    var tried = copy labels
    repair.apply(edit tried, -1)
    label = if tried.has(-1) { left.pop() else fail ListRefused.out_of_labels } else { -1 }
    repair.apply(edit labels, label) catch :label_in_use { fail ListRefused.label_in_use }
    applied.change = applied.change.plus(repair.change)
  }

  applied
}

test "a list does what its repairs do one by one, or fails and changes nothing" (seed: u32) {
  var rng = random.new(seed)
  labels = random_labels(edit rng, 1 + rng.below(9))

  // Repairs against a second trusted set can undo those against the first.
  rival = Labels { ..labels, trusted: random_labels(edit rng, labels.trusted.size).trusted }
  stranger = random_labels(edit rng, 1 + rng.below(9))
  repairs = [labels, rival, stranger, labels].flat_map(source => repairs_around(source, edit rng))
  new_labels = List.filled_by(rng.below(12), _ => Int('a') + rng.below(20))

  before = if each(false, true) { drifted(labels, edit rng).proposed } else { labels.proposed }
  var actual = copy before, expected = copy before
  report = one_by_one(repairs, edit expected, new_labels) catch ListRefused(reason) {
    match reason {
      :out_of_labels => expect apply_all(repairs, edit actual, new_labels) fails :out_of_labels
      :label_in_use => expect apply_all(repairs, edit actual, new_labels) fails :label_in_use
    }

    expect actual == before
    return
  }

  expect apply_all(repairs, edit actual, new_labels) == report
  expect actual == expected
}

test "against one trusted set, the pair counts change by the total reported" (seed: u32) {
  var rng = random.new(seed)
  var labels = random_labels(edit rng, 1 + rng.below(14))
  repairs = repairs_around(labels, edit rng)
  if each(false, true) { labels = drifted(labels, edit rng) }
  before = labels.pairs()
  applied = apply_all(repairs, edit labels.proposed, List.filled_by(repairs.size, at => 1000 + at))
  expect labels.pairs() == before.plus(applied.change)
}
