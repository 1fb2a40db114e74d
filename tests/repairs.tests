import regroup { PairCounts }
import ./helpers { graded, spelled }
import ./model { Item, Labels }

const no_limit = Int.max_value()

test "each repair applies, helps, and changes the counts as it promised" (items: List<Item>) {
  labels = Labels.of(items)
  for repair in graded(labels).repairs(20) {
    var repaired = copy labels
    repair.apply(edit repaired.proposed, 99)
    expect repaired.pairs() == labels.pairs().plus(repair.change)
    expect repair.gain() > 0 and not repair.fits(repaired.proposed)
  }
}

test "repairs that are applied in turn keep their promises, or change nothing" (items: List<Item>) {
  var labels = Labels.of(items), touched = Set<Int>()
  for at, repair in graded(labels).repairs(20) {
    before = copy labels
    involved = repair.staying + repair.moving
    if involved.any(item => touched.has(item)) {
      expect repair.apply(edit labels.proposed, 99 + at) fails :groups_changed
      expect labels == before
    } else {
      repair.apply(edit labels.proposed, 99 + at)
      expect labels.pairs() == before.pairs().plus(repair.change)
      touched.extend(involved)
    }
  }
}

test "the gains are the best that trying every change finds" (items: List<Item>) {
  labels = Labels.of(items.first_items(9))
  expected = labels.split_gains().filter(gain => gain > 0).sorted().reversed()
  expect graded(labels).repairs(no_limit).map(repair => repair.gain()) == expected
}

test "a shorter list is the start of a longer one" (items: List<Item>) {
  comparison = graded(Labels.of(items))
  all = comparison.repairs(no_limit)
  for limit in 0..5 { expect comparison.repairs(limit) == all.first_items(limit) }
}

test "a split moves the strays, and leaves unjudged items where they are" {
  [split] = spelled("aaaaa", "?yxx?").repairs(9) else panic("there's one repair")
  expect split.kind == :split and split.staying == [0, 2, 3, 4] and split.moving == [1]
  expect split.change == PairCounts { wrong: -2, apart: 2 }
}

test "a split is even where taking the largest part first wouldn't be" {
  [split] = spelled("aaaaaaaaaaaa", "vvvwwwxxyyzz").repairs(9) else panic("there's one repair")
  expect split.gain() == 36
}

test "there's nothing to repair if the judged items are right" {
  expect spelled("aabb-a", "xxy?-?").repairs(9).is_empty()
  expect spelled("aa", "??").repairs(9).is_empty()
  expect spelled("", "").repairs(9).is_empty()
}
