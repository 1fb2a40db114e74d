// Counting the pairs that pass a test, and the facts that hold whatever the test is.
import ../labels { are_items, are_sides }

// Looks at every pair a < b of the first `size` items, and counts those that pass the test.
pub spec fn pairs_where(size: Int, test: fn(Int, Int) -> Bool) -> Int {
  if size <= 0 { return 0 }
  pairs_where(size - 1, test) + range_list(0, size - 1).count(a => test(a, size - 1))
}

pub proof fn pairs_same(size: Int, f: fn(Int, Int) -> Bool, g: fn(Int, Int) -> Bool) {
  require every b in 0..size {
    every a in 0..b { f(a, b) == g(a, b) }
  }

  claim pairs_where(size, f) == pairs_where(size, g)

  if size > 0 { pairs_same(size - 1, f, g) }
}

pub proof fn pairs_none(size: Int, test: fn(Int, Int) -> Bool) {
  require every b in 0..size {
    every a in 0..b { not test(a, b) }
  }

  claim pairs_where(size, test) == 0
}

pub proof fn pairs_add(
  size: Int,
  whole: fn(Int, Int) -> Bool,
  first: fn(Int, Int) -> Bool,
  rest: fn(Int, Int) -> Bool,
) {
  require every b in 0..size {
    every a in 0..b { Int(whole(a, b)) == Int(first(a, b)) + Int(rest(a, b)) }
  }

  claim pairs_where(size, whole) == pairs_where(size, first) + pairs_where(size, rest)

  if size > 0 {
    last = size - 1
    pairs_add(last, whole, first, rest)
  }
}

pub proof fn pairs_differ_alike(
  size: Int,
  f: fn(Int, Int) -> Bool,
  g: fn(Int, Int) -> Bool,
  plus: fn(Int, Int) -> Bool,
  minus: fn(Int, Int) -> Bool,
) {
  require every b in 0..size {
    every a in 0..b {
      Int(f(a, b)) - Int(g(a, b)) == Int(plus(a, b)) - Int(minus(a, b))
    }
  }

  claim pairs_where(size, f) - pairs_where(size, g)
    == pairs_where(size, plus) - pairs_where(size, minus)

  if size > 0 {
    last = size - 1
    pairs_differ_alike(last, f, g, plus, minus)

    // The same holds of the pairs that end at the last item.
    prove every n in 0..size {
      items = range_list(0, n)
      items.count(a => f(a, last)) - items.count(a => g(a, last))
        == items.count(a => plus(a, last)) - items.count(a => minus(a, last))
    }
  }
}

pub proof fn pair_is_counted(size: Int, test: fn(Int, Int) -> Bool, low: Int, high: Int) {
  claim pairs_where(size, test) >= Int(0 <= low < high < size and test(low, high))

  // Without these steps, the proof is found in some programs and not in others.
  if size > 0 {
    last = size - 1
    pair_is_counted(last, test, low, high)
    prove every n in 0..size {
      range_list(0, n).count(a => test(a, last)) >= Int(0 <= low < n and test(low, last))
    }
  }
}

// Each item `a` counts the items `b` that pass `sees`. If every pair that passes `test` is seen
// from this many of its two ends, and no other is seen, then the counts add up to that many for
// each.
pub proof fn pairs_by_ends(
  size: Int,
  test: fn(Int, Int) -> Bool,
  sees: fn(Int, Int) -> Bool,
  ends: Int,
) {
  spec items = range_list(0, size)

  require ends == 1 or ends == 2
  require every b in 0..size {
    not sees(b, b)
      and every a in 0..b { Int(sees(a, b)) + Int(sees(b, a)) == ends * Int(test(a, b)) }
  }

  claim items.sum(a => items.count(b => sees(a, b))) == ends * pairs_where(size, test)

  if size > 0 {
    last = size - 1
    pairs_by_ends(last, test, sees, ends)
    one_more_column(last, last, sees)
    counts_add(last, a => test(a, last), a => sees(a, last), b => sees(last, b), ends)
  }
}

proof fn one_more_column(rows: Int, last: Int, sees: fn(Int, Int) -> Bool) {
  require last >= 0
  claim range_list(0, rows).sum(a => range_list(0, last + 1).count(b => sees(a, b)))
    == range_list(0, rows).sum(a => range_list(0, last).count(b => sees(a, b)))
      + range_list(0, rows).count(a => sees(a, last))

  if rows > 0 { one_more_column(rows - 1, last, sees) }
}

proof fn counts_add(
  size: Int,
  test: fn(Int) -> Bool,
  f: fn(Int) -> Bool,
  g: fn(Int) -> Bool,
  times: Int,
) {
  spec items = range_list(0, size)

  require every a in 0..size { Int(f(a)) + Int(g(a)) == times * Int(test(a)) }

  claim items.count(f) + items.count(g) == times * items.count(test)

  if size > 0 { counts_add(size - 1, test, f, g, times) }
}

// Counts the pairs that have an item on each side, and pass the test.
pub spec fn pairs_across(left: [Int], right: [Int], test: fn(Int, Int) -> Bool) -> Int {
  left.sum(a => right.count(b => test(a, b)))
}

pub spec fn crosses(left: [Int], right: [Int], a: Int, b: Int) -> Bool {
  (left.has(a) and right.has(b)) or (left.has(b) and right.has(a))
}

// Looking through all pairs finds each pair across the sides once. The next two lemmas show that
// for one item on the left, and for one on each side.
pub proof fn count_across(size: Int, left: [Int], right: [Int], test: fn(Int, Int) -> Bool) {
  require are_sides(left, right, size)
  require every a in 0..size {
    every b in 0..size { test(a, b) == test(b, a) }
  }

  claim pairs_where(size, (a, b) => crosses(left, right, a, b) and test(a, b))
    == pairs_across(left, right, test)

  if left.last() is some(item) {
    rest = left[..left.size - 1]
    count_across(size, rest, right, test)
    count_from_item(size, item, right, test)
    pairs_add(
      size,
      (a, b) => crosses(left, right, a, b) and test(a, b),
      (a, b) => crosses(rest, right, a, b) and test(a, b),
      (a, b) => links(item, right, a, b) and test(a, b),
    )
  } else {
    pairs_none(size, (a, b) => crosses(left, right, a, b) and test(a, b))
  }
}

spec fn links(item: Int, others: [Int], a: Int, b: Int) -> Bool {
  (a == item and others.has(b)) or (b == item and others.has(a))
}

proof fn count_from_item(size: Int, item: Int, right: [Int], test: fn(Int, Int) -> Bool) {
  require 0 <= item < size, are_items(right, size), not right.has(item)
  require every a in 0..size {
    every b in 0..size { test(a, b) == test(b, a) }
  }

  claim pairs_where(size, (a, b) => links(item, right, a, b) and test(a, b))
    == right.count(b => test(item, b))

  if right.last() is some(other) {
    rest = right[..right.size - 1]
    (low, high) = (min(item, other), max(item, other))
    count_from_item(size, item, rest, test)
    count_one_pair(size, low, high, (a, b) => a == low and b == high and test(a, b))
    pairs_add(
      size,
      (a, b) => links(item, right, a, b) and test(a, b),
      (a, b) => links(item, rest, a, b) and test(a, b),
      (a, b) => a == low and b == high and test(a, b),
    )
  } else {
    pairs_none(size, (a, b) => links(item, right, a, b) and test(a, b))
  }
}

proof fn count_one_pair(size: Int, low: Int, high: Int, test: fn(Int, Int) -> Bool) {
  require 0 <= low < high
  require every b in 0..size {
    every a in 0..b {
      if test(a, b) { a == low and b == high }
    }
  }

  claim pairs_where(size, test) == Int(high < size and test(low, high))

  if size > 0 {
    last = size - 1
    count_one_pair(last, low, high, test)
    prove every n in 0..size {
      range_list(0, n).count(a => test(a, last)) == Int(low < n and test(low, last))
    }
  }
}
