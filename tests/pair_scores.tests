import regroup { PairCounts }
import ./helpers { graded, is_close, shuffles, spelled }
import ./model { Labels, mean }

test "pair scores that were worked out by hand" {
  pairs = spelled("aabbcc", "xxxyyy").pairs()
  expect pairs == PairCounts { correct: 2, wrong: 1, missed: 4, apart: 8 }
  expect pairs.precision() == 2.0 / 3.0 and pairs.recall() == 1.0 / 3.0
  expect pairs.f1() == 4.0 / 9.0
  expect pairs.rand_index() == 2.0 / 3.0 and pairs.adjusted_rand_index() == 8.0 / 33.0
}

test "equal groupings score 1, and opposed ones less than chance" {
  expect spelled("aab-", "yyxz").pairs().adjusted_rand_index() == 1.0
  expect spelled("aabb", "xyxy").pairs().adjusted_rand_index() == -0.5
}

test "grouping nothing earns no precision" {
  pairs = spelled("---", "xxy").pairs()
  expect pairs.precision() is none
  expect pairs.recall() == 0.0 and pairs.f1() == 0.0 and pairs.adjusted_rand_index() == 0.0
}

test "a pair score that would be 0/0 is none" {
  expect spelled("aa", "--").pairs().recall() is none
  expect spelled("--", "--").pairs().f1() is none
  expect spelled("a", "x").pairs().rand_index() is none
  expect spelled("---", "---").pairs().adjusted_rand_index() is none
  expect spelled("aaa", "xxx").pairs().adjusted_rand_index() is none
}

test "the adjusted Rand index averages 0 over every shuffle" {
  all = shuffles(Labels.spelled("aaabb-", "xxyyyy"))
  scores = all.filter_map(labels => graded(labels).pairs().adjusted_rand_index())
  expect scores.size == 720 and is_close(mean(scores), 0.0)
}

test "the counts of a billion items neither overflow nor cancel" {
  many = 125_000_000_000_000_000
  pairs = PairCounts { correct: many + 1, wrong: many, missed: many, apart: many }
  expect is_close(pairs.adjusted_rand_index().map(score => score * 1e18), 2.0)
}
