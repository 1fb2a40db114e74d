// All that a repair remembers of its comparison: how many items there were, and which were judged.
// That tells it if a record has been deleted, or if a gained item would change its promise.
import ../labels { leader_at }

pub type Coverage {
  internal readonly item_count: Size,

  // A bit for each item up to the last judged one, which copies share. A BitSet would stop a repair
  // being a key.
  internal readonly words: Frozen<List<u64>>,
}

Coverage is Equal

// `trusted` has each item's trusted leader.
pub fn Coverage.of(trusted: [Int?]) -> Coverage {
  claim result.is_of(trusted)

  var words = List<u64>()
  for item, leader in trusted {
    if leader is none { continue }
    words.grow_to((item >> 6) + 1, 0)
    words[item >> 6] |= 1 << (item & 63)
  }

  Coverage { item_count: trusted.size, words: Frozen.of(words) }
}

// A record that came after the trusted set isn't judged.
pub fn Coverage.has(self, item: Int) -> Bool {
  claim result == @covers(item)

  has_bit(@words, item)
}

pub fn Coverage.count_in(self, items: [Int]) -> Int {
  claim result == items.count(item => @covers(item))

  words = @words[..]
  items.count(item => has_bit(words, item))
}

fn has_bit(words: [u64], at: Int) -> Bool {
  words.get(at >> 6) is some(word) and ((word >> (at & 63)) & 1) == 1
}

// This is `has`, for proofs.
pub spec fn Coverage.covers(self, item: Int) -> Bool {
  item >= 0 and @words.get(item / 64) is some(word) and ((word >> (item % 64)) & 1) == 1
}

pub spec fn Coverage.is_of(self, trusted: [Int?]) -> Bool {
  @item_count == trusted.size
    and every item: Int { @covers(item) == (leader_at(trusted, item) is not none) }
}

// Whether it covers every item that this trusted set judged, and perhaps others.
pub spec fn Coverage.includes(self, trusted: [Int?]) -> Bool {
  every item, leader in trusted { leader is none or @covers(item) }
}
