import random
import regroup { PairCounts }
import ./helpers { gives, graded, only_repair, sides, spelled }
import ./model { Item, Labels }

const no_limit = Int.max_value()

fn best_first(gains: [Int]) -> List<Int> { gains.filter(gain => gain > 0).sorted().reversed() }

test "each repair applies, helps, and changes the counts as it promised" (items: List<Item>) {
  labels = Labels.of(items)
  for repair in graded(labels).repairs(20) {
    var repaired = copy labels
    repair.apply(edit repaired.proposed, 99)
    expect repaired.pairs() == labels.pairs().plus(repair.change)
    expect repair.gain() > 0 and not repair.fits(repaired.proposed)
  }
}

test "repairs that are applied in turn keep their promises, or change nothing" (items: List<Item>) {
  var labels = Labels.of(items), touched = Set<Int>()
  for at, repair in graded(labels).repairs(20) {
    before = copy labels
    involved = repair.items()
    if involved.any(item => touched.has(item)) {
      expect repair.apply(edit labels.proposed, 99 + at) fails :groups_changed
      expect labels == before
    } else {
      repair.apply(edit labels.proposed, 99 + at)
      expect labels.pairs() == before.pairs().plus(repair.change)
      touched.extend(involved)
    }
  }
}

test "the gains are the best that trying every change finds" (items: List<Item>) {
  labels = Labels.of(items.first_items(9))
  expected = best_first(labels.split_gains() + labels.merge_gains())
  expect graded(labels).repairs(no_limit).map(repair => repair.gain()) == expected
}

test "a shorter list is the start of a longer one" (items: List<Item>) {
  comparison = graded(Labels.of(items))
  all = comparison.repairs(no_limit)
  for limit in 0..5 { expect comparison.repairs(limit) == all.first_items(limit) }
}

test "a split moves the strays, and leaves unjudged items where they are" {
  split = only_repair("aaaaa", "?yxx?")
  expect split.kind == :split and sides(split) == ([0, 2, 3, 4], [1])
  expect split.change == PairCounts { wrong: -2, apart: 2 }
}

// The staying and moving items of the split of one group that has all the items.
fn sides_of_split(trusted: Str) -> (List<Int>, List<Int>) {
  sides(only_repair("a".repeat(trusted.size), trusted))
}

test "a split's largest part keeps the label and the unjudged items" {
  split = only_repair("aaaaaaaaaaa", "xxxxyyyzz??")
  expect sides(split) == ([0, 1, 2, 3, 9, 10], [4, 5, 6, 7, 8])
  expect split.gain() == 20
  expect gives(split, "aaaaaaaaaaa", "aaaannnnnaa")
}

test "an item that's alone is in no part" {
  expect sides_of_split("x-?") == ([0, 2], [1])
  expect sides_of_split("-x?") == ([1, 2], [0])
  expect sides_of_split("x--?") == ([0, 3], [1, 2])
}

test "between equal largest parts, the side with more judged items stays, or else the later one" {
  expect sides_of_split("xxyyz?") == ([2, 3, 4, 5], [0, 1])
  expect sides_of_split("xy?") == ([1, 2], [0])
  expect sides_of_split("--?") == ([1, 2], [0])
}

test "a part counts only the items in the group that's split" {
  split = only_repair("aaaaabbb", "xxyzwyyy")
  expect sides(split) == ([0, 1, 4], [2, 3])
}

test "a split is even where taking the largest part first wouldn't be" {
  split = only_repair("aaaaaaaaaaaa", "vvvwwwxxyyzz")
  expect split.gain() == 36
}

test "there's nothing to repair if the judged items are right" {
  expect spelled("aabb-a", "xxy?-?").repairs(9).is_empty()
  expect spelled("aa", "??").repairs(9).is_empty()
  expect spelled("", "").repairs(9).is_empty()
}

// Most items are in one trusted group, so that many groups compete, and the search has to skip
// some.
test "a crowd of mixed groups loses no merge, whatever the limit" {
  var rng = random.new(each(0..40))
  labels = Labels.numbered(60, _ => rng.below(16), item => if item % 5 == 0 { item % 3 } else { 9 })
  comparison = graded(labels)
  all = comparison.repairs(no_limit)
  merges = all.filter(repair => repair.kind == :merge)
  expect merges.map(merge => merge.gain()) == best_first(labels.merge_gains())
  expect all.map(repair => -repair.gain()).is_sorted()
  for limit in 0..all.size { expect comparison.repairs(limit) == all[..limit] }
}

test "a merge moves the smaller group, with its unjudged items" {
  merge = only_repair("aabbb", "x?xxx")
  expect merge.kind == :merge and sides(merge) == ([2, 3, 4], [0, 1])
  expect merge.change == PairCounts { correct: 3, missed: -3 }
}

test "unassigned items are merged one at a time, and never split" {
  repairs = spelled("----", "xxyx").repairs(9)
  expect repairs.map(repair => repair.items()) == [[0, 1], [0, 3], [1, 3]]
  expect repairs.all(repair => repair.kind == :merge)
}

test "a merge that makes as many wrong pairs as right ones isn't suggested" {
  expect spelled("aab", "xyx").repairs(9).map(repair => repair.kind) == [:split]
}

test "a split comes before a merge that gains as much" {
  repairs = spelled("--aa", "xxyz").repairs(9)
  expect repairs.map(repair => (repair.kind, repair.gain())) == [(:split, 1), (:merge, 1)]
  expect spelled("--aa", "xxyz").repairs(1) == repairs[..1]
}

test "the best repair lowers the errors, though another score may fall" {
  (before, after) = (spelled("abbabb", "xxxxyx"), spelled("bbbbbb", "xxxxyx"))
  [merge, split] = before.repairs(9) else panic("there are two repairs")
  expect merge.kind == :merge and sides(merge) == ([1, 2, 4, 5], [0, 3]) and merge.gain() == 4
  expect split.kind == :split and sides(split) == ([1, 2, 5], [4]) and split.gain() == 3
  expect merge.items() == [1, 2, 4, 5, 0, 3] and gives(merge, "abbabb", "bbbbbb")
  expect before.pairs().errors() == 9 and after.pairs().errors() == 5
  expect (try before.information().v_measure()).to_fixed(3) == "0.139"
  expect after.information().v_measure() == 0.0
}

test "a group that mixes three trusted groups needs two splits" {
  first = only_repair("aaaaaa", "xxyyzz")
  expect first.moving.value == [0, 1] and first.gain() == 8
  expect gives(first, "aaaaaa", "mmaaaa", new_label: 'm')

  second = only_repair("mmaaaa", "xxyyzz")
  expect second.moving.value == [2, 3] and second.gain() == 4 and gives(second, "mmaaaa", "mmnnaa")
  expect spelled("mmnnaa", "xxyyzz").pairs().errors() == 0
}

test "moving an item takes a split, and then a merge" {
  split = only_repair("aaabb", "xxyyy")
  expect split.kind == :split and sides(split) == ([0, 1], [2]) and split.gain() == 2
  expect gives(split, "aaabb", "aanbb")

  merge = only_repair("aanbb", "xxyyy")
  expect merge.kind == :merge and sides(merge) == ([3, 4], [2]) and merge.gain() == 2
  expect gives(merge, "aanbb", "aabbb")
}

test "the lesser side moves, and a split moves no unjudged item" (items: List<Item>) {
  labels = Labels.of(items)
  judged = labels.judged()
  for repair in graded(labels).repairs(20) {
    match repair.kind {
      :merge => expect repair.moving.size <= repair.staying.size
      :split => {
        expect repair.moving.all(item => judged.has(item))
        (stays, moves) = (labels.largest_part(repair.staying), labels.largest_part(repair.moving))
        expect moves <= stays
        if moves == stays {
          expect repair.moving.size <= repair.staying.count(item => judged.has(item))
        }
      }
    }
  }
}

// The proofs only cover calls that return, so this also looks for a panic among larger groups.
test "making the best repair again and again ends with no error" (seed: u32) {
  var rng = random.new(seed)
  (size, groups, people) = (rng.below(120), 1 + rng.below(12), 1 + rng.below(12))
  var labels = Labels.of([])
  for _ in 0..size {
    person = rng.below(1 + rng.below(people))
    labels.proposed.push(if rng.chance(0.1) { none } else { rng.below(groups) })
    labels.trusted.push(
      if rng.chance(0.1) { :unjudged } else if rng.chance(0.1) { :alone } else { :group(person) }
    )
  }

  var errors = labels.pairs().errors(), new_label = 100
  while graded(labels).repairs(1) is [best] {
    best.apply(edit labels.proposed, new_label)
    errors -= best.gain()
    new_label += 1
  }

  expect errors == 0 and labels.pairs().errors() == 0
}

test "a repair that's suggested again for as many items is the same one, even as a key" {
  seen = Set.of(spelled("aab", "xxx").repairs(9))
  expect spelled("ppq", "yyy").repairs(9).map(repair => seen.has(repair)) == [true]
  expect spelled("aabcc", "xxx??").repairs(9).map(repair => seen.has(repair)) == [false]
}

test "the same merge is another repair if other items were judged" {
  (fewer, all) = (only_repair("aabc", "xxx?"), only_repair("aabc", "xxxy"))
  for merge in [fewer, all] {
    expect merge.kind == :merge and sides(merge) == ([0, 1], [2])
    expect merge.change == PairCounts { correct: 2, missed: -2 }
  }

  expect fewer != all and Set.of([fewer, all]).size == 2
  expect only_repair("aabc", "xxx-") == all
}
