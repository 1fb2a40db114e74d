// The four kinds of item pair.

// How many pairs of judged items there are of each kind.
pub data PairCounts {
  correct: Int = 0,  // Together in both groupings (true positives).
  wrong: Int = 0,    // Together only in the proposed one (false positives).
  missed: Int = 0,   // Together only in the trusted one (false negatives).
  apart: Int = 0,    // Together in neither (true negatives).
}

pub fn PairCounts.total(self) -> Int { @correct + @wrong + @missed + @apart }

// The number of pairs that the proposal gets wrong, in either way.
pub fn PairCounts.errors(self) -> Int { @wrong + @missed }

// Looks at every pair a < b of the first `size` items, and counts those that pass the test.
pub spec fn pairs_where(size: Int, test: fn(Int, Int) -> Bool) -> Int {
  if size <= 0 { return 0 }
  pairs_where(size - 1, test) + range_list(0, size - 1).count(a => test(a, size - 1))
}

pub proof fn pairs_same(size: Int, f: fn(Int, Int) -> Bool, g: fn(Int, Int) -> Bool) {
  require every b in 0..size {
    every a in 0..b { f(a, b) == g(a, b) }
  }

  claim pairs_where(size, f) == pairs_where(size, g)

  if size > 0 {
    pairs_same(size - 1, f, g)
    count_same(range_list(0, size - 1), a => f(a, size - 1), a => g(a, size - 1))
  }
}
