import regroup { ItemScore }
import ./helpers { graded, is_close, spelled }
import ./model { Item, Labels, mean }

test "item scores match a count of each item's company" (items: List<Item>) {
  labels = Labels.of(items)
  comparison = graded(labels)
  var expected = Map<Int, ItemScore>()
  for item in labels.judged() {
    company = labels.company(item)
    expected[item] = ItemScore {
      precision: company.both / company.proposed,
      recall: company.both / company.trusted,
    }
  }

  for item in 0..items.size { expect comparison.item_score(item) == expected.get(item) }
  overall = comparison.mean_item_score()
  expect is_close(overall?.precision, mean(expected.map((_, score) => score.precision)))
  expect is_close(overall?.recall, mean(expected.map((_, score) => score.recall)))
}

test "joining two large groups costs more than joining a large one and a small one" {
  trusted = "xxxxxyyzzzzz"
  expect is_close(spelled("aaaaabbbbbbb", trusted).mean_item_score()?.precision, 16.0 / 21.0)
  expect is_close(spelled("aaaaabbaaaaa", trusted).mean_item_score()?.precision, 7.0 / 12.0)
}

test "an unassigned item is scored as a group of one" {
  expect spelled("----", "xxxx").item_score(0) == ItemScore { precision: 1.0, recall: 0.25 }
}

expect ItemScore { precision: 1.0, recall: 0.25 }.f1() == 0.4
expect ItemScore { precision: 0.75, recall: 0.25 }.f1() == 0.375
expect spelled("aa", "??").mean_item_score() is none
