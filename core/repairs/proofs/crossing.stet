// What joining two groups does to the pair counts. A split is a join run backward, so this covers
// both kinds of repair. It's all proofs, and none of it is compiled.
import /core/labels { Verdict, is_judged, together }
import /core/scores/pairs { is_judged_as, pairs_none, pairs_of_kind, pairs_where }

// Whether `coarse` is `fine` with the groups `left` and `right` joined, and nothing else changed,
// as far as the judged items go.
pub spec fn joins<Label: Equal, T>(
  fine: [Label?],
  coarse: [Label?],
  left: [Int],
  right: [Int],
  trusted: [Verdict<T>],
) -> Bool {
  fine.size == coarse.size and are_sides(left, right, fine.size) and every b in 0..fine.size {
    every a in 0..b {
      if crosses(left, right, a, b) {
        together(coarse, a, b) and not together(fine, a, b)
      } else if is_judged(trusted, a) and is_judged(trusted, b) {
        together(coarse, a, b) == together(fine, a, b)
      }
    }
  }
}

// Whether these are items of a list of this size, with none listed twice.
pub spec fn are_sides(left: [Int], right: [Int], size: Int) -> Bool {
  are_items(left, size) and are_items(right, size) and every item in left { not right.has(item) }
}

pub spec fn are_items(items: [Int], size: Int) -> Bool {
  (every item in items { 0 <= item < size }) and every j in 0..items.size {
    every i in 0..j { items[i] != items[j] }
  }
}

spec fn crosses(left: [Int], right: [Int], a: Int, b: Int) -> Bool {
  (left.has(a) and right.has(b)) or (left.has(b) and right.has(a))
}

// Counts the pairs that have an item on each side, and pass the test.
pub spec fn pairs_across(left: [Int], right: [Int], test: fn(Int, Int) -> Bool) -> Int {
  left.sum(a => right.count(b => test(a, b)))
}

// The pairs across a join are together on one side of it, and apart on the other. `more` is the
// side on which they can be of this kind, and it has just those more of the kind.
pub proof fn join_moves_pairs<P: Equal, T: Equal>(
  more: [P?],
  fewer: [P?],
  left: [Int],
  right: [Int],
  trusted: [Verdict<T>],
  in_proposed: Bool,
  is_match: Bool,
) {
  require if in_proposed {
    joins(fewer, more, left, right, trusted)
  } else {
    joins(more, fewer, left, right, trusted)
  }

  claim pairs_of_kind(more, trusted, in_proposed, is_match)
    == pairs_of_kind(fewer, trusted, in_proposed, is_match)
      + pairs_across(left, right, (a, b) => is_judged_as(trusted, a, b, is_match))

  prove more.size == fewer.size

  count_across(more.size, left, right, (a, b) => is_judged_as(trusted, a, b, is_match))
  pairs_add(
    more.size,
    (a, b) => together(more, a, b) == in_proposed and is_judged_as(trusted, a, b, is_match),
    (a, b) => together(fewer, a, b) == in_proposed and is_judged_as(trusted, a, b, is_match),
    (a, b) => crosses(left, right, a, b) and is_judged_as(trusted, a, b, is_match),
  )
}

pub proof fn pairs_add(
  size: Int,
  whole: fn(Int, Int) -> Bool,
  first: fn(Int, Int) -> Bool,
  rest: fn(Int, Int) -> Bool,
) {
  require every b in 0..size {
    every a in 0..b { Int(whole(a, b)) == Int(first(a, b)) + Int(rest(a, b)) }
  }

  claim pairs_where(size, whole) == pairs_where(size, first) + pairs_where(size, rest)

  if size > 0 {
    last = size - 1
    pairs_add(last, whole, first, rest)
  }
}

// Looking through all pairs finds each pair across the sides once. The next two lemmas show that
// for one item on the left, and for one on each side.
proof fn count_across(size: Int, left: [Int], right: [Int], test: fn(Int, Int) -> Bool) {
  require are_sides(left, right, size)
  require every a in 0..size {
    every b in 0..size { test(a, b) == test(b, a) }
  }

  claim pairs_where(size, (a, b) => crosses(left, right, a, b) and test(a, b))
    == pairs_across(left, right, test)

  if left.last() is some(item) {
    rest = left[..left.size - 1]
    count_across(size, rest, right, test)
    count_from_item(size, item, right, test)
    pairs_add(
      size,
      (a, b) => crosses(left, right, a, b) and test(a, b),
      (a, b) => crosses(rest, right, a, b) and test(a, b),
      (a, b) => links(item, right, a, b) and test(a, b),
    )
  } else {
    pairs_none(size, (a, b) => crosses(left, right, a, b) and test(a, b))
  }
}

spec fn links(item: Int, others: [Int], a: Int, b: Int) -> Bool {
  (a == item and others.has(b)) or (b == item and others.has(a))
}

proof fn count_from_item(size: Int, item: Int, right: [Int], test: fn(Int, Int) -> Bool) {
  require 0 <= item < size, are_items(right, size), not right.has(item)
  require every a in 0..size {
    every b in 0..size { test(a, b) == test(b, a) }
  }

  claim pairs_where(size, (a, b) => links(item, right, a, b) and test(a, b))
    == right.count(b => test(item, b))

  if right.last() is some(other) {
    rest = right[..right.size - 1]
    (low, high) = (min(item, other), max(item, other))
    count_from_item(size, item, rest, test)
    count_one_pair(size, low, high, (a, b) => a == low and b == high and test(a, b))
    pairs_add(
      size,
      (a, b) => links(item, right, a, b) and test(a, b),
      (a, b) => links(item, rest, a, b) and test(a, b),
      (a, b) => a == low and b == high and test(a, b),
    )
  } else {
    pairs_none(size, (a, b) => links(item, right, a, b) and test(a, b))
  }
}

proof fn count_one_pair(size: Int, low: Int, high: Int, test: fn(Int, Int) -> Bool) {
  require 0 <= low < high
  require every b in 0..size {
    every a in 0..b {
      if test(a, b) { a == low and b == high }
    }
  }

  claim pairs_where(size, test) == Int(high < size and test(low, high))

  if size > 0 {
    last = size - 1
    count_one_pair(last, low, high, test)
    prove every n in 0..size {
      range_list(0, n).count(a => test(a, last)) == Int(low < n and test(low, last))
    }
  }
}
