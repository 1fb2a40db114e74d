// Which items a trusted set covers. A repair keeps this, to tell whether an item that its groups
// have gained would change its promise.
import /core/labels { leader_at }

// There's a bit for each item, and copies share them. The words end at the last judged item, so
// unjudged records at the end make no difference to `==`. A BitSet would stop a repair being a key.
pub type Judged { words: Frozen<List<u64>> }

Judged is Equal

// `trusted` has each item's trusted leader.
pub fn Judged.of(trusted: [Int?]) -> Judged {
  claim result.is_of(trusted)

  var words = List<u64>()
  for item, leader in trusted {
    if leader is none { continue }
    words.grow_to((item >> 6) + 1, 0)
    words[item >> 6] |= 1 << (item & 63)
  }

  Judged { words: Frozen.of(words) }
}

// A record that came after the trusted set isn't judged.
pub fn Judged.has(self, item: Int) -> Bool {
  claim result == @covers(item)

  has_bit(@words, item)
}

pub fn Judged.count_in(self, items: [Int]) -> Int {
  claim result == items.count(item => @covers(item))

  words = @words[..]
  items.count(item => has_bit(words, item))
}

// Whether `==` is sure to be about as quick as `count_in` on this many items, or quicker. It may
// read every word, though eight of those take no longer than looking up one item.
pub fn Judged.compares_as_fast_as_counting(self, items: Size) -> Bool { @words.size <= 8 * items }

fn has_bit(words: [u64], at: Int) -> Bool {
  words.get(at >> 6) is some(word) and ((word >> (at & 63)) & 1) == 1
}

// This is `has`, for proofs.
pub spec fn Judged.covers(self, item: Int) -> Bool {
  item >= 0 and @words.get(item / 64) is some(word) and ((word >> (item % 64)) & 1) == 1
}

pub spec fn Judged.is_of(self, trusted: [Int?]) -> Bool {
  every item: Int { @covers(item) == (leader_at(trusted, item) is not none) }
}
