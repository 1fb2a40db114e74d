// Changes to the input that mustn't change any score, even in its last bit.
import regroup { Comparison, Information, ItemScore, PairCounts, Verdict, compare }
import ./helpers { graded }
import ./model { Item, Labels }

data Scores {
  pairs: PairCounts,
  items: List<ItemScore>,
  mean: ItemScore?,
  information: Information,
  adjusted: F64?,
}

fn scores(comparison: Comparison) -> Scores {
  Scores {
    pairs: comparison.pairs(),
    items: List
      .filled_by(comparison.size(), item => comparison.item_score(item))
      .filter_map(score => score),
    mean: comparison.mean_item_score(),
    information: comparison.information(),
    adjusted: comparison.adjusted_mutual_information(),
  }
}

test "renaming groups changes no score" (items: List<Item>, shift: u8) {
  labels = Labels.of(items)
  proposed = labels.proposed.map(label => label.map(name => "group {(name + shift) % 4}"))
  trusted = labels.trusted.map(verdict => if verdict is :group(name) {
    Verdict.group(3 - name)
  } else {
    verdict
  })

  expect scores(compare(proposed, trusted)) == scores(graded(labels))
}

test "an unassigned item scores as if it had a label of its own" (items: List<Item>) {
  labels = Labels.of(items)
  named = List.filled_by(items.size, item => some(labels.proposed[item] else (100 + item)))
  expect scores(compare(named, labels.trusted)) == scores(graded(labels))
}

test "an item that's alone scores as if it had a trusted group of its own" (items: List<Item>) {
  labels = Labels.of(items)
  var named = copy labels
  for item, verdict in labels.trusted {
    if verdict is :alone { named.trusted[item] = :group(100 + item) }
  }

  expect scores(graded(named)) == scores(graded(labels))
  expect graded(named).repairs(20).map(repair => (repair.items().sorted(), repair.change))
    == graded(labels).repairs(20).map(repair => (repair.items().sorted(), repair.change))
}

test "unjudged items change no score" (items: List<Item>) {
  judged = items.filter(item => item.trusted is not :unjudged)
  expect scores(graded(Labels.of(items))) == scores(graded(Labels.of(judged)))
}
