type Name = Int where 0 <= it <= 3
data Move { items: List<u8>, to: Name }

test "each label's items are listed once, after any moves" (start: List<Name?>, moves: List<Move>) {
  var labels = start + [none], roster = Roster.of(labels)
  for move in moves {
    items = move.items.map(item => item % labels.size)
    roster.relabel(items, move.to)
    for item in items { labels[item] = move.to }
  }

  expect roster.labels == labels
  all = List.filled_by(labels.size, item => Int(item))
  for name in 0..=3 {
    expect roster.items_with(name).sorted() == all.filter(item => labels[item] == name)
  }
}
