// The example pairs of the trusted groups that a tuning touched.
import regroup { ExamplePairs }
import ./helpers { spelled_tuning, tuned }
import ./model { Labels }
import ./tuning_model { Trial, TunedItem, counts }

fn examples(before: Str, after: Str, trusted: Str) -> List<ExamplePairs> {
  spelled_tuning(before, after, trusted).groups.map(group => group.examples)
}

fn expect_true_examples(trial: Trial) {
  for group in tuned(trial).groups {
    for (example, count, one) in [
      (group.examples.found, group.changes.found, counts(1, 0, 0, 0)),
      (group.examples.lost, group.changes.lost, counts(0, 1, 0, 0)),
      (group.examples.cleared, group.changes.cleared, counts(0, 0, 1, 0)),
      (group.examples.introduced, group.changes.introduced, counts(0, 0, 0, 1)),
    ] {
      expect (example is not none) == (count > 0)
      (low, high) = example else continue
      expect low < high and (group.items.has(low) or group.items.has(high))
      expect trial.changes_where((a, b) => a == low and b == high) == one
    }
  }
}

test "each count above 0 has an example of its kind, in its group" (items: List<TunedItem>) {
  expect_true_examples(Trial.of(items))
}

// Each digit of `layout` puts an item in one of three new groups and one of three trusted ones.
test "an example is found however a group's first items are spread" {
  for layout in 0..9.pow(4) {
    cut = Labels.numbered(5, item => layout / 9.pow(item) % 3, item => layout / 9.pow(item) / 3 % 3)
    whole = Labels { ..cut, proposed: List.filled(5, some(0)) }
    expect_true_examples(Trial { before: whole, after: cut })
    expect_true_examples(Trial { before: cut, after: whole })
  }
}

test "an example is found when an item's only partner is last in a long group" {
  expect examples("aaaaaaaaaa", "pppppqrstu", "xbcdexxxxy")
    .has(ExamplePairs { lost: (0, 5), cleared: (0, 9) })

  // Here the partner takes the last place in the group's sample.
  expect examples("aaaaaaaaa", "ppppqrstu", "bcdxxxxxy")
    .has(ExamplePairs { lost: (3, 4), cleared: (3, 8) })
}

test "a group's only changed pair of a kind is its example" {
  expect examples("aa--", "--bb", "xxyy")
    == [ExamplePairs { lost: (0, 1) }, ExamplePairs { found: (2, 3) }]
  expect examples("aaabbc-dd", "ppqqqrrss", "xxyyy--zz")[..2]
    == [ExamplePairs { introduced: (5, 6) }, ExamplePairs { introduced: (5, 6) }]
  expect examples("aaabb", "-ppp-", "xx?yy") == [
    ExamplePairs { lost: (0, 1), introduced: (1, 3) },
    ExamplePairs { lost: (3, 4), introduced: (1, 3) },
  ]
  expect examples("aabb", "abab", "wxyz")[3] == ExamplePairs { cleared: (2, 3), introduced: (1, 3) }
}

test "an example includes the group's first item that's in such a pair" {
  tuning = spelled_tuning("abbb", "pqrs", "xxxx")
  [group] = tuning.groups else panic("there's one group")
  expect group.changes == counts(0, 3, 0, 0) and not group.was_exact and not group.is_exact
  expect group.examples == ExamplePairs { lost: (1, 2) }
  expect tuning.gain() == -3 and tuning.margin == 6.0 and tuning.conclusion == :unclear
  expect tuning.broken == 0 and tuning.mended == 0
}
