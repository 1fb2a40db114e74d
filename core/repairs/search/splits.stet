// Finds the best way to cut each proposed group in two.
//
// A cut gains 1 for each wrong pair that it parts, and loses 1 for each correct one. That's convex
// in how many of one overlap's items move, so some best cut keeps every overlap whole. Its gain is
// then the product of its sides' sizes, which is greatest when they're as even as they can be.
import ../../scores/overlaps { Overlap, Row }
import ./proofs/cuts { most_even_cut_is_best, one_overlap_has_no_cut }
import ./proofs/gains { picked_overlaps_leave }
import ./proofs/makeup { is_true_row, makeup_of }
import ./proofs/picking {
  can_pick, chunk_adds_one, chunk_reaches, is_chunk, is_shortest, more_overlaps_pick_more,
  order_picks_the_same,
}
import ./shortlist { Shortlist }

pub fn offer_splits(rows: [Row], edit best: Shortlist) {
  proved require rows.all_distinct(row => row.group)
  proved require every row in rows {
    is_true_row(row, best.leaders) and not best.has((row.group, row.group))
  }

  claim best.follows(old best) and best.has_added_only(old best, groups => groups.0 == groups.1)
  claim every row in rows { best.has_settled((row.group, row.group)) }

  for row in rows { offer_split(row, edit best) }
}

fn offer_split(row: Row, edit best: Shortlist) {
  spec whole = makeup_of((old best).leaders, row.group)

  proved require is_true_row(row, best.leaders), not best.has((row.group, row.group))
  claim best.has_added_only(old best, groups => groups == (row.group, row.group))
  claim best.follows(old best) and best.has_settled((row.group, row.group))

  half = row.size / 2
  if row.overlaps.size == 1 {
    proof one_overlap_has_no_cut(row.overlaps, whole)
    return
  }

  if not best.wants(half * (row.size - half)) {
    proof most_even_cut_is_best(row.overlaps, whole, half)
    return
  }

  leaving = fullest_subset(row.overlaps, half)
  size = leaving.sum(overlap => overlap.size)
  groups = Set.of(leaving.map(overlap => overlap.trusted_item))
  proof picked_overlaps_leave(leaving, whole, groups)
  proof most_even_cut_is_best(row.overlaps, whole, size)
  best.offer(size * (row.size - size), :split(row.group, groups))
}

// Picks the overlaps whose sizes come closest to `room` without passing it. This is subset sum,
// with one pass for each different size, so a group of n items takes at most about n^1.5 steps.
fn fullest_subset(overlaps: [Overlap], room: Int) -> List<Overlap> {
  spec picked_size = result.sum(overlap => overlap.size)

  proved require overlaps.all_distinct(overlap => overlap.trusted_item)
  claim result.all_distinct(overlap => overlap.trusted_item)
  claim every overlap in result { overlaps.has(overlap) }
  claim picked_size <= room
  claim every total in picked_size + 1..=room { not can_pick(overlaps, total) }

  by_size = overlaps.sorted_by(overlap => overlap.size)
  needed = shortest_starts(by_size, room)
  fullest = needed.find_last_where(length => length is not none) else panic("0 can be picked")
  prove every total in fullest + 1..=room { not can_pick(overlaps, total) } by {
    order_picks_the_same(by_size, overlaps, total)
  }

  pick(by_size, needed, fullest)
}

// For each total, the length of the shortest start of `by_size` that it can be picked from.
fn shortest_starts(by_size: [Overlap], room: Int) -> List<Int?> {
  claim result.size == room + 1
  claim every total, length in result { is_shortest(length, by_size, by_size.size, total) }

  var needed: List<Int?> = List.filled(room + 1, none)
  needed[0] = 0
  var start = 0
  chunks = by_size.chunks_by(overlap => overlap.size)
  for at, chunk in chunks {
    invariant 0 <= start <= by_size.size and needed.size == room + 1
    invariant chunks[at..] == by_size[start..].chunks_by(overlap => overlap.size)
    invariant every total, length in needed { is_shortest(length, by_size, start, total) }

    (size, end) = (chunk[0].size, start + chunk.size)
    prove chunk == by_size[start..end] and is_chunk(by_size, start, end, size)
    prove chunks[at + 1..] == by_size[end..].chunks_by(overlap => overlap.size)
    prove every total in 0..min(size, room + 1) {
      is_shortest(needed[total], by_size, end, total)
    } by {
      if needed[total] is none { chunk_adds_one(by_size, start, end, size, total) }
    }

    for total in size..room + 1 {
      invariant needed.size == room + 1
      invariant every done in 0..min(total, room + 1) {
        is_shortest(needed[done], by_size, end, done)
      }

      invariant every later in total..room + 1 { is_shortest(needed[later], by_size, start, later) }

      proof if needed[total] is none {
        chunk_reaches(by_size, start, end, size, total, needed[total - size])
      }

      if needed[total] is none and needed[total - size] is some(used) and used < end {
        needed[total] = max(used, start) + 1
      }
    }

    start = end
  }

  needed
}

// The last overlap of a total's shortest start has to be picked, and the rest come from before it.
fn pick(by_size: [Overlap], needed: [Int?], total: Int) -> List<Overlap> {
  proved require by_size.all_distinct(overlap => overlap.trusted_item)
  proved require 0 <= total < needed.size, needed[total] is not none
  proved require every each, length in needed { is_shortest(length, by_size, by_size.size, each) }
  claim result.all_distinct(overlap => overlap.trusted_item)
  claim every overlap in result { by_size.has(overlap) }
  claim result.sum(overlap => overlap.size) == total

  var left = total, picked = List<Overlap>()
  spec var end = by_size.size
  while needed[left] is some(length) and length > 0 {
    invariant needed[left] is some(used) and used <= end
    invariant picked.sum(overlap => overlap.size) + left == total
    invariant every overlap in picked {
      any at in end..by_size.size { by_size[at] == overlap }
    }

    picked.push(by_size[length - 1])
    left -= by_size[length - 1].size
    spec end = length - 1
    proof more_overlaps_pick_more(by_size, end, by_size.size, left)
  }

  picked
}
