import regroup { Overlap, PairCounts, SizesDiffer, Verdict, compare }
import ./helpers { graded, spelled }
import ./model { Item, Labels }

test "the counts match a look at every pair, and add up to the pairs judged" (items: List<Item>) {
  labels = Labels.of(items)
  comparison = graded(labels)
  judged = labels.judged().size
  expect comparison.pairs() == labels.pairs()
  expect comparison.judged() == judged and comparison.pairs().total() == judged * (judged - 1) / 2
}

test "unassigned items aren't one group, and nor are those that are alone" {
  expect spelled("---", "xxx").pairs() == PairCounts { missed: 3 }
  expect spelled("aaa", "---").pairs() == PairCounts { wrong: 3 }
  expect spelled("---", "---").pairs() == PairCounts { apart: 3 }
}

test "a pair is judged only if both of its items are" {
  expect spelled("aaaa", "?x?x").pairs() == PairCounts { correct: 1 }
  expect spelled("aa", "??").pairs() == PairCounts {}
  expect spelled("", "").pairs() == PairCounts {}
}

test "the two sides may have labels of different types" {
  proposed: List<(Int, Int)?> = [(1, 2), (1, 2), (2, 1)]
  trusted: List<Verdict<Str>> = [:group("x"), :group("x"), :group("x")]
  expect compare(proposed, trusted).pairs() == PairCounts { correct: 1, missed: 2 }
}

test "lists of different sizes are refused" {
  expect spelled("aab", "xx") fails SizesDiffer { proposed: 3, trusted: 2 }
  expect spelled("", "x") fails SizesDiffer { proposed: 0, trusted: 1 }
  expect "{SizesDiffer { proposed: 3, trusted: 2 }}"
    == "there are 3 proposed labels, but 2 trusted ones"
}

test "an overlap names each group by its first item" {
  expect spelled("aaaa-b", "?xxyy?").overlaps() == [
    Overlap { proposed_item: 0, trusted_item: 1, size: 2 },
    Overlap { proposed_item: 0, trusted_item: 3, size: 1 },
    Overlap { proposed_item: 4, trusted_item: 3, size: 1 },
  ]
}

test "the overlaps match a look at every two groups, in the proposal's order" (items: List<Item>) {
  labels = Labels.of(items)
  overlaps = graded(labels).overlaps()
  expect overlaps.map(overlap => overlap.proposed_item).is_sorted()
  expect overlaps.sorted_by(each => (each.proposed_item, each.trusted_item)) == labels.overlaps()
}
