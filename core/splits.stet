// Finds the best way to cut each proposed group in two.
//
// A cut gains 1 for each wrong pair that it parts, and loses 1 for each correct one. That's convex
// in how many of one overlap's items move, so some best cut keeps every overlap whole. Its gain is
// then the product of its sides' sizes, which is greatest when they're as even as they can be.
import ./overlaps { Overlap, Row }
import ./shortlist { Shortlist }

pub fn offer_splits(rows: [Row], edit best: Shortlist) {
  for row in rows {
    half = row.size / 2
    if row.overlaps.size == 1 or not best.wants(half * (row.size - half)) { continue }

    leaving = fullest_subset(row.overlaps, half)
    size = leaving.sum(overlap => overlap.size)
    groups = Set.of(leaving.map(overlap => overlap.trusted_item))
    best.offer(size * (row.size - size), :split(row.group, groups))
  }
}

// Picks the overlaps whose sizes come closest to `room` without passing it. This is subset sum,
// with one pass for each different size, so a group of n items takes at most about n^1.5 steps.
fn fullest_subset(overlaps: [Overlap], room: Int) -> List<Overlap> {
  by_size = overlaps.sorted_by(overlap => overlap.size)

  // For each total, the length of the shortest start of `by_size` that it can be picked from.
  var needed: List<Int?> = List.filled(room + 1, none)
  needed[0] = 0
  var start = 0
  for run in by_size.chunks_by(overlap => overlap.size) {
    (size, end) = (run[0].size, start + run.size)
    for total in size..=room {
      if needed[total] is none and needed[total - size] is some(used) and used < end {
        needed[total] = max(used, start) + 1
      }
    }

    start = end
  }

  var left = needed.find_last_where(length => length is not none) else panic("0 can be picked")
  var picked = List<Overlap>()
  while needed[left] is some(length) and length > 0 {
    picked.push(by_size[length - 1])
    left -= by_size[length - 1].size
  }

  picked
}
