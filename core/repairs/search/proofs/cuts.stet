// Why no cut of a group gains more than the most even one that keeps each overlap whole. It's all
// proofs.
import ../../../scores/overlaps { Overlap }
import ./gains { join_gain, matches_between }
import ./makeup { share, sum_by_overlaps, sum_by_shares, tallies }
import ./picking { can_pick }

// The makeups of a cut's two sides.
pub spec data Cut { left: List<Int>, right: List<Int> }

// Whether every way to cut a makeup in two gains at most this much.
pub spec fn cuts_gain_at_most(whole: [Int], most: Int) -> Bool {
  opaque
  every cut: Cut {
    if is_permutation(cut.left + cut.right, whole) { -join_gain(cut.left, cut.right) <= most }
  }
}

pub proof fn cut_gains_at_most(cut: Cut, whole: [Int], most: Int) {
  require is_permutation(cut.left + cut.right, whole)
  claim if cuts_gain_at_most(whole, most) { -join_gain(cut.left, cut.right) <= most }
}

// No cut gains more than a clean one that moves `moved` items, if none that's more even is clean.
pub proof fn most_even_cut_is_best(overlaps: [Overlap], whole: [Int], moved: Int) {
  require tallies(overlaps, whole), 0 <= moved <= whole.size / 2
  require every total in moved + 1..=whole.size / 2 { not can_pick(overlaps, total) }
  claim cuts_gain_at_most(whole, moved * (whole.size - moved))

  unfold cuts_gain_at_most(whole, moved * (whole.size - moved))
  sum_by_overlaps(overlaps, whole, _ => 1)
  prove every cut: Cut {
    if is_permutation(cut.left + cut.right, whole) {
      -join_gain(cut.left, cut.right) <= moved * (whole.size - moved)
    }
  } by {
    cut_by_overlaps(overlaps, whole, cut.left, cut.right)
    total = cleaned(overlaps, cut.left, 0, 0)
    rest_can_be_picked(overlaps, total)
    lesser = min(total, whole.size - total)
    prove can_pick(overlaps, lesser) and 0 <= lesser <= moved
    more_even_is_more(lesser, moved, whole.size)
  }
}

pub proof fn one_overlap_has_no_cut(overlaps: [Overlap], whole: [Int]) {
  require tallies(overlaps, whole), overlaps.size == 1
  claim cuts_gain_at_most(whole, 0)

  most_even_cut_is_best(overlaps, whole, 0)
}

proof fn more_even_is_more(less: Int, more: Int, size: Int) {
  require 0 <= less <= more, 2 * more <= size
  claim less * (size - less) <= more * (size - more)
}

proof fn rest_can_be_picked(overlaps: [Overlap], total: Int) {
  claim if can_pick(overlaps, total) {
    can_pick(overlaps, overlaps.sum(overlap => overlap.size) - total)
  }

  if overlaps.last() is some(last) {
    rest_can_be_picked(overlaps[..overlaps.size - 1], total)
    rest_can_be_picked(overlaps[..overlaps.size - 1], total - last.size)
  }
}

// How many of the overlaps' items a cut puts on its left.
spec fn on_left(overlaps: [Overlap], left: [Int]) -> Int {
  overlaps.sum(overlap => share(left, overlap.trusted_item))
}

// How many correct pairs it parts.
spec fn spoiled(overlaps: [Overlap], left: [Int]) -> Int {
  overlaps.sum(
    overlap => share(left, overlap.trusted_item)
      * (overlap.size - share(left, overlap.trusted_item))
  )
}

proof fn cut_by_overlaps(overlaps: [Overlap], whole: [Int], left: [Int], right: [Int]) {
  require tallies(overlaps, whole), is_permutation(left + right, whole)
  claim every overlap in overlaps { share(left, overlap.trusted_item) <= overlap.size }
  claim left.size == on_left(overlaps, left) and right.size == whole.size - left.size
  claim matches_between(left, right) == spoiled(overlaps, left)

  prove every overlap in overlaps {
    share(right, overlap.trusted_item) == overlap.size - share(left, overlap.trusted_item)
  }

  sum_by_shares(overlaps, left, _ => 1)
  sum_by_shares(overlaps, left, group => share(right, group))
}

// Turns any cut into a clean one that gains as much, and returns the size of its left side. Each
// overlap in turn goes whole to the side that's lighter without it, where `a` and `b` items have
// been placed so far.
spec fn cleaned(overlaps: [Overlap], left: [Int], a: Int, b: Int) -> Int {
  spec size = overlaps.sum(overlap => overlap.size)
  spec before = on_left(overlaps, left)

  require every overlap in overlaps { share(left, overlap.trusted_item) <= overlap.size }

  claim can_pick(overlaps, result)
  claim (a + before) * (b + size - before) - 2 * spoiled(overlaps, left)
    <= (a + result) * (b + size - result)

  last = overlaps.last() else return 0
  rest = overlaps[..overlaps.size - 1]
  lefts = a + on_left(rest, left)
  rights = b + rest.sum(overlap => overlap.size) - on_left(rest, left)
  whole_gains_as_much(lefts, rights, share(left, last.trusted_item), last.size)
  if lefts <= rights {
    last.size + cleaned(rest, left, a + last.size, b)
  } else {
    cleaned(rest, left, a, b + last.size)
  }
}

proof fn whole_gains_as_much(a: Int, b: Int, moved: Int, size: Int) {
  require 0 <= moved <= size
  claim (a + moved) * (b + size - moved) - 2 * moved * (size - moved)
    <= if a <= b { (a + size) * b } else { a * (b + size) }

  // What the cut gives up is the pairs that it parts.
  prove moved * (size - moved) >= 0

  // It also gives up the lead of the heavier side.
  prove if a <= b { (size - moved) * (b - a) >= 0 } else { moved * (a - b) >= 0 }
}
