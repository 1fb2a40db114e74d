import ./helpers { graded, is_close, shuffles, spelled }
import ./model { Item, Labels, mean }

// The textbook formula, with the expectation taken over every shuffle. Every item has to be judged.
fn adjusted_by_shuffling(labels: Labels) -> F64? {
  entropies =
    labels.entropy(company => company.proposed) + labels.entropy(company => company.trusted)
  mutual = entropies - labels.entropy(company => company.both)
  expected =
    try mean(shuffles(labels).map(other => entropies - other.entropy(company => company.both)))
  room = entropies / 2.0 - expected
  if is_close(room, 0.0) { none } else { (mutual - expected) / room }
}

test "the correction matches the mean over every shuffle" (items: List<Item>) {
  labels = Labels.of(items.filter(item => item.trusted is not :unjudged).first_items(5))
  expect is_close(graded(labels).adjusted_mutual_information(), adjusted_by_shuffling(labels))
}

test "equal groupings score exactly 1, unless no shuffle could differ" {
  expect spelled("aaabb-a", "xxxyy-?").adjusted_mutual_information() == 1.0
  expect spelled("aaa", "xxx").adjusted_mutual_information() is none
  expect spelled("---", "xyz").adjusted_mutual_information() is none
  expect spelled("", "").adjusted_mutual_information() is none
}

// These two answers are from the textbook formula, with exact binomials and 50 digits.

test "large groups lose nothing by leaving out unlikely overlaps" {
  labels = Labels.numbered(2000, item => item / 700, item => item.isqrt() / 10)
  expect is_close(graded(labels).adjusted_mutual_information(), 0.559194014058747)
}

test "the score stays accurate when nearly every item is alone" {
  labels = Labels.numbered(20_000, item => max(item, 2), item => max(item, 1))
  expect is_close(graded(labels).adjusted_mutual_information(), 0.592163818308961)
}
