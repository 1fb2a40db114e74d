// Items 0, 1 and 3 belong together, 2 is alone, and 4 wasn't judged.
const trusted: List<Int?> = [0, 0, 2, 0, none]

fn repair_of(kind: RepairKind, staying: [Int], moving: [Int]) -> Repair {
  priced(kind, Side.of(staying, trusted), Side.of(moving, trusted), trusted, Coverage.of(trusted))
}

test "a merge promises the pairs between its sides, and keeps the staying side's label" {
  merge = repair_of(:merge, [0, 1, 2], [3, 4])
  expect merge.change == PairCounts { correct: 2, missed: -2, wrong: 1, apart: -1 }
  expect merge.gain() == 1

  var labels: List<Text?> = ["a", "a", "a", "b", "b"]
  merge.apply(edit labels, "b")
  expect labels.all(label => label == "a")
}

test "a split gives the moving side the new label" {
  split = repair_of(:split, [0, 1, 4], [2])
  expect split.change == PairCounts { wrong: -2, apart: 2 }

  var labels: List<Int?> = [1, 1, 1, none, 1]
  split.apply(edit labels, 9)
  expect labels == [1, 1, 9, none, 1]
}

test "a merge needs the new label only if both sides are unassigned" {
  merge = repair_of(:merge, [0], [1])
  var labels: List<Int?> = [none, 1, none, none, none]
  merge.apply(edit labels, 9)
  expect labels == [1, 1, none, none, none]

  labels = [none, none, none, none, 1]
  expect merge.apply(edit labels, 1) fails :label_in_use
  merge.apply(edit labels, 9)
  expect labels == [9, 9, none, none, 1]
}

test "a split is refused if its new label is in use" {
  var labels: List<Int?> = [1, 1, 1, 2, 2]
  expect repair_of(:split, [0, 1], [2]).apply(edit labels, each(1, 2)) fails :label_in_use
  expect labels == [1, 1, 1, 2, 2]
}

test "a repair is refused if its groups have gained a judged item, shrunk or gone" {
  changed: List<List<Int?>> = [
    [1, 1, 1, 1, 2],
    [1, 2, 1, 3, 3],
    [none, none, none, 1, 1],
    [1, 1],
    [],
  ]
  before = changed[each(0..5)]
  var labels = copy before
  repair = repair_of(each(RepairKind.all), [0, 1], [2])
  expect repair.apply(edit labels, 9) fails :groups_changed
  expect labels == before
}

test "borrowed labels can be repaired too" {
  var labels: List<Str?> = ["a", "a", "a", none, none]
  repair_of(:split, [0, 1], [2]).apply(edit labels, "b")
  expect labels == ["a", "a", "b", none, none]
}
