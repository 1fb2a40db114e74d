// A total to which unjudged items add nothing is the same among the judged items alone.
import ../labels { Verdict, is_judged }
import ./counting { pairs_where }

pub spec fn judged_items<T>(trusted: [Verdict<T>], size: Int) -> [Int] {
  claim every item in result { 0 <= item < size and is_judged(trusted, item) }
  claim result.strictly_sorted((a, b) => a < b)

  range_list(0, size).filter(item => is_judged(trusted, item))
}

// Whether `selection` is what `whole` has at these positions.
pub spec fn is_selection<Item: Equal>(selection: [Item], whole: [Item], positions: [Int]) -> Bool {
  selection.size == positions.size
    and every at, item in positions { 0 <= item < whole.size and selection[at] == whole[item] }
}

pub proof fn sum_among_judged<T>(
  trusted: [Verdict<T>],
  size: Int,
  value: fn(Int) -> Int,
  kept_value: fn(Int) -> Int,
) {
  spec kept = judged_items(trusted, size)

  require every item in 0..size { value(item) == 0 or is_judged(trusted, item) }
  require every at, item in kept { kept_value(at) == value(item) }

  claim range_list(0, size).sum(value) == range_list(0, kept.size).sum(kept_value)

  if size > 0 {
    last = size - 1
    earlier = judged_items(trusted, last)
    prove every i, item in earlier { kept[i] == item }
    sum_among_judged(trusted, last, value, kept_value)
  }
}

// A test that only judged pairs pass counts the same among the judged items alone.
pub proof fn pairs_among_judged<T>(
  trusted: [Verdict<T>],
  size: Int,
  test: fn(Int, Int) -> Bool,
  kept_test: fn(Int, Int) -> Bool,
) {
  spec kept = judged_items(trusted, size)

  require every b in 0..size {
    every a in 0..b {
      not test(a, b) or (is_judged(trusted, a) and is_judged(trusted, b))
    }
  }

  require every j in 0..kept.size {
    every i in 0..j { kept_test(i, j) == test(kept[i], kept[j]) }
  }

  claim pairs_where(size, test) == pairs_where(kept.size, kept_test)

  if size > 0 {
    last = size - 1
    earlier = judged_items(trusted, last)
    prove kept == if is_judged(trusted, last) { earlier + [last] } else { earlier }
    prove every i, item in earlier { kept[i] == item }
    pairs_among_judged(trusted, last, test, kept_test)
    if is_judged(trusted, last) {
      sum_among_judged(trusted, last, a => Int(test(a, last)), i => Int(kept_test(i, earlier.size)))
      count_is_sum(range_list(0, last), a => test(a, last))
      count_is_sum(range_list(0, earlier.size), i => kept_test(i, earlier.size))
    }
  }
}

proof fn count_is_sum(items: [Int], test: fn(Int) -> Bool) {
  claim items.count(test) == items.sum(item => Int(test(item)))

  if items.size > 0 { count_is_sum(items[..items.size - 1], test) }
}
