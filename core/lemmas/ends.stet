// Why pairs can be counted by adding up what each item has. It's all proofs.
import /core/scores/pairs { pairs_where }

// Each item `a` counts the items `b` that pass `sees`. If every pair that passes `test` is seen
// from this many of its two ends, and no other is seen, then the counts add up to that many for
// each.
pub proof fn pairs_by_ends(
  size: Int,
  test: fn(Int, Int) -> Bool,
  sees: fn(Int, Int) -> Bool,
  ends: Int,
) {
  spec items = range_list(0, size)

  require ends == 1 or ends == 2
  require every b in 0..size {
    not sees(b, b)
      and every a in 0..b { Int(sees(a, b)) + Int(sees(b, a)) == ends * Int(test(a, b)) }
  }

  claim items.sum(a => items.count(b => sees(a, b))) == ends * pairs_where(size, test)

  if size > 0 {
    last = size - 1
    pairs_by_ends(last, test, sees, ends)
    one_more_column(last, last, sees)
    counts_add(last, a => test(a, last), a => sees(a, last), b => sees(last, b), ends)
  }
}

proof fn one_more_column(rows: Int, last: Int, sees: fn(Int, Int) -> Bool) {
  require last >= 0
  claim range_list(0, rows).sum(a => range_list(0, last + 1).count(b => sees(a, b)))
    == range_list(0, rows).sum(a => range_list(0, last).count(b => sees(a, b)))
      + range_list(0, rows).count(a => sees(a, last))

  if rows > 0 { one_more_column(rows - 1, last, sees) }
}

proof fn counts_add(
  size: Int,
  test: fn(Int) -> Bool,
  f: fn(Int) -> Bool,
  g: fn(Int) -> Bool,
  times: Int,
) {
  spec items = range_list(0, size)

  require every a in 0..size { Int(f(a)) + Int(g(a)) == times * Int(test(a)) }

  claim items.count(f) + items.count(g) == times * items.count(test)

  if size > 0 { counts_add(size - 1, test, f, g, times) }
}

pub proof fn pair_is_counted(size: Int, test: fn(Int, Int) -> Bool, low: Int, high: Int) {
  claim pairs_where(size, test) >= Int(0 <= low < high < size and test(low, high))

  // Without these steps, the proof is found in some programs and not in others.
  if size > 0 {
    last = size - 1
    pair_is_counted(last, test, low, high)
    prove every n in 0..size {
      range_list(0, n).count(a => test(a, last)) >= Int(0 <= low < n and test(low, last))
    }
  }
}
