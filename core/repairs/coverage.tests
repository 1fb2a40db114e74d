test "it has just the items that have a trusted leader" (gaps: List<u8>) {
  trusted = gaps.flat_map(gap => List<Int?>.filled(gap, none) + [some(0)])
  judged = Coverage.of(trusted)
  for item in -70..trusted.size + 70 {
    expect judged.has(item) == (trusted.get(item) is some(some(_)))
  }
}

test "unjudged items at the end are counted, but take no words" {
  extra = each(1, 200)
  longer = Coverage.of([0, none, 2] + List<Int?>.filled(extra, none))
  expect longer.item_count == 3 + extra and longer.words == Coverage.of([0, none, 0]).words
}
