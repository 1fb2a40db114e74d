test "the table holds only the overlaps that have items" {
  first = Cell { proposed: 0, trusted: 0 }
  stray = Cell { proposed: 0, trusted: 3 }
  last = Cell { proposed: 4, trusted: 3 }
  table = Table.of([first, none, first, stray, last])

  expect table.judged == 4
  expect table.overlaps == Map.of_pairs([(first, 2), (stray, 1), (last, 1)])
  expect table.proposed_sizes == Map.of_pairs([(0, 3), (4, 1)])
  expect table.trusted_sizes == Map.of_pairs([(0, 2), (3, 2)])
  expect table.pairs == PairCounts { correct: 1, wrong: 2, missed: 1, apart: 2 }
  expect table.pairs.total() == 6 and table.pairs.errors() == 3
}
