type SmallSize = Int where 1 <= it <= 12

test "no subset comes closer than the one that's picked" (sizes: List<SmallSize>, room: u8) {
  overlaps = List.filled_by(sizes.size, at => Overlap {
    proposed_item: 0,
    trusted_item: at,
    size: sizes[at],
  })

  var totals = Set.of([0])
  for size in sizes { totals.extend(totals.map(total => total + size)) }

  picked = fullest_subset(overlaps, room)
  expect picked.all(overlap => overlaps.has(overlap)) and Set.of(picked).size == picked.size
  expect picked.sum(overlap => overlap.size) == totals.keys().filter(total => total <= room).max()
}
