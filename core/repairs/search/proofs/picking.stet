// Which totals can be made from whole overlaps. It's all proofs.
import ../../../scores/overlaps { Overlap }

// Whether the sizes of some of these overlaps add up to the total.
pub spec fn can_pick(overlaps: [Overlap], total: Int) -> Bool {
  claim if result { 0 <= total <= overlaps.sum(overlap => overlap.size) }
  claim if total == 0 { result }

  last = overlaps.last() else return total == 0
  rest = overlaps[..overlaps.size - 1]
  can_pick(rest, total) or can_pick(rest, total - last.size)
}

// Whether `length` is the fewest of the first `end` overlaps that the total can be picked from, or
// is none if they aren't enough.
pub spec fn is_shortest(length: Int?, overlaps: [Overlap], end: Int, total: Int) -> Bool {
  0 <= end <= overlaps.size
    and if length is some(used) {
      0 <= used <= end
        and can_pick(overlaps[..used], total)
        and (used == 0 or not can_pick(overlaps[..used - 1], total))
    } else {
      not can_pick(overlaps[..end], total)
    }
}

pub proof fn more_overlaps_pick_more(overlaps: [Overlap], fewer: Int, more: Int, total: Int) {
  require 0 <= fewer <= more <= overlaps.size
  claim if can_pick(overlaps[..fewer], total) { can_pick(overlaps[..more], total) }

  if fewer < more { more_overlaps_pick_more(overlaps, fewer, more - 1, total) }
}

pub spec fn is_chunk(overlaps: [Overlap], start: Int, end: Int, size: Int) -> Bool {
  0 <= start < end <= overlaps.size and every at in start..end { overlaps[at].size == size }
}

// A total that needs some of a chunk of equal overlaps may as well use the last one.
pub proof fn chunk_adds_one(overlaps: [Overlap], start: Int, end: Int, size: Int, total: Int) {
  require is_chunk(overlaps, start, end, size), not can_pick(overlaps[..start], total)
  claim can_pick(overlaps[..end], total) == can_pick(overlaps[..end - 1], total - size)

  if start < end - 1 { chunk_adds_one(overlaps, start, end - 1, size, total) }
}

// This is the step that `shortest_starts` takes for a total that it hasn't yet reached.
pub proof fn chunk_reaches(
  overlaps: [Overlap],
  start: Int,
  end: Int,
  size: Int,
  total: Int,
  before: Int?,
) {
  require is_chunk(overlaps, start, end, size), not can_pick(overlaps[..start], total)
  require is_shortest(before, overlaps, end, total - size)
  claim if before is some(used) and used < end {
    is_shortest(max(used, start) + 1, overlaps, end, total)
  } else {
    is_shortest(none, overlaps, end, total)
  }

  if before is some(used) and used < end {
    more_overlaps_pick_more(overlaps, used, max(used, start), total - size)
    if used > start { chunk_adds_one(overlaps, start, used, size, total) }
  }
}

pub proof fn order_picks_the_same(overlaps: [Overlap], others: [Overlap], total: Int) {
  require is_permutation(overlaps, others)
  claim can_pick(overlaps, total) == can_pick(others, total)
  decreases overlaps.size

  if overlaps.last() is some(last) {
    at = others.find(last) else 0
    rest = overlaps[..overlaps.size - 1]
    order_picks_the_same(rest, others.without(at), total)
    order_picks_the_same(rest, others.without(at), total - last.size)
    pick_or_leave(others, at, total)
  }
}

proof fn pick_or_leave(overlaps: [Overlap], at: Int, total: Int) {
  require 0 <= at < overlaps.size
  claim can_pick(overlaps, total)
    == (can_pick(overlaps.without(at), total)
      or can_pick(overlaps.without(at), total - overlaps[at].size))

  last = overlaps.size - 1
  if at < last {
    pick_or_leave(overlaps[..last], at, total)
    pick_or_leave(overlaps[..last], at, total - overlaps[last].size)
  }
}
