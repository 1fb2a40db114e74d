// The items on one side of a repair. A group may be in many merges, so its items are listed and
// counted once, and those merges share the list.
import ../labels { Leaders, leader_at, leaders_say }
import ../lemmas/counting { pairs_across }
import ./search/proofs/gains { leaves }

pub type Side {
  pub readonly items: Frozen<List<Int>>,
  judged: Int,
  sizes: Map<Int, Int>,  // How many of the items each trusted group has.
}

// `trusted` has each item's trusted leader.
pub fn Side.of(take items: List<Int>, trusted: [Int?]) -> Side {
  claim result.items.value == items and result.is_counted_by(trusted)

  var sizes = Map<Int, Int>(), judged = 0
  for at, item in items {
    invariant every leader: Int {
      (sizes.get(leader) else 0) == items[..at].count(a => leader_at(trusted, a) == leader)
    }

    group = trusted[item] else continue
    sizes.increment(group)
    judged += 1
  }

  Side { items: Frozen.of(items), judged, sizes }
}

// Counts the judged pairs between this side and some other items: those that belong together, and
// the rest. It only goes through the other items.
pub fn Side.pairs_with(self, other: [Int], trusted: [Int?]) -> (Int, Int) {
  proved require @is_counted_by(trusted)
  claim result.0 == pairs_across(@items, other, (a, b) => leaders_say(trusted, a, b, true))
  claim result.1 == pairs_across(@items, other, (a, b) => leaders_say(trusted, a, b, false))

  var matches = 0, others = 0
  for at, item in other {
    invariant matches
      == pairs_across(other[..at], @items, (a, b) => leaders_say(trusted, a, b, true))
    invariant others
      == pairs_across(other[..at], @items, (a, b) => leaders_say(trusted, a, b, false))

    proof sort_other_side(item, @items, trusted)
    group = trusted[item] else continue
    alike = @sizes.get(group) else 0
    matches += alike
    others += @judged - alike
  }

  proof {
    sides_can_swap(@items, other, trusted, true)
    sides_can_swap(@items, other, trusted, false)
  }

  (matches, others)
}

// The trusted groups that move out when this whole group is cut between those in `cut` and the
// rest. The side with the largest part stays, and on a tie it's the rest.
pub fn Side.groups_leaving(self, cut: Set<Int>, leaders: Leaders) -> Set<Int> {
  proved require @is_counted_by(leaders.trusted)
  claim identical(result, cut)
    or every leader, _ in @sizes { result.has(leader) != cut.has(leader) }
  claim every item in @items {
    part_among(@items, item, leaders) == 0 or any other in @items {
      not leaves(other, result, leaders.trusted)
        and part_among(@items, other, leaders) >= part_among(@items, item, leaders)
    }
  }

  in_cut = @largest_part(leaders, cut, is_in_cut: true)
  if in_cut <= @largest_part(leaders, cut, is_in_cut: false) { return cut }
  Set.of(@sizes.keys().filter(leader => not cut.has(leader)))
}

// The size of the largest part on one side of a cut, or 0 if it has none.
fn Side.largest_part(self, leaders: Leaders, cut: Set<Int>, is_in_cut: Bool) -> Int {
  proved require @is_counted_by(leaders.trusted)
  claim result >= 0
  claim every item in @items {
    if leaves(item, cut, leaders.trusted) == is_in_cut {
      part_among(@items, item, leaders) <= result
    }
  }

  claim result == 0 or any item in @items {
    leaves(item, cut, leaders.trusted) == is_in_cut and part_among(@items, item, leaders) == result
  }

  var largest = 0
  for leader, size in @sizes {
    invariant every done, done_size in @sizes {
      _rest.has(done)
        or cut.has(done) != is_in_cut
        or leaders.alone.get(done) == true
        or done_size <= largest
    }

    invariant largest == 0 or any item in @items {
      leaves(item, cut, leaders.trusted) == is_in_cut
        and part_among(@items, item, leaders) == largest
    }

    if size > largest and not leaders.alone[leader] and cut.has(leader) == is_in_cut {
      largest = size
    }
  }

  largest
}

// How many of these items are in one item's part. That's 0 if it's alone or unjudged.
pub spec fn part_among(items: [Int], item: Int, leaders: Leaders) -> Int {
  leader = leader_at(leaders.trusted, item) else return 0
  if leaders.alone.get(leader) == true { return 0 }
  items.count(a => leader_at(leaders.trusted, a) == leader)
}

pub spec fn Side.is_counted_by(self, trusted: [Int?]) -> Bool {
  @judged == @items.count(a => leader_at(trusted, a) is not none) and every leader: Int {
    (@sizes.get(leader) else 0) == @items.count(a => leader_at(trusted, a) == leader)
  }
}

// The sizes that `pairs_with` reads say how many of a side's items match an item, and don't.
proof fn sort_other_side(item: Int, side: [Int], trusted: [Int?]) {
  spec matches = side.count(b => leaders_say(trusted, item, b, true))
  spec others = side.count(b => leaders_say(trusted, item, b, false))

  claim if leader_at(trusted, item) is some(leader) {
    matches == side.count(b => leader_at(trusted, b) == leader)
      and matches + others == side.count(b => leader_at(trusted, b) is not none)
  } else {
    matches == 0 and others == 0
  }

  if side.size > 0 { sort_other_side(item, side[..side.size - 1], trusted) }
}

proof fn sides_can_swap(left: [Int], right: [Int], trusted: [Int?], is_match: Bool) {
  claim pairs_across(left, right, (a, b) => leaders_say(trusted, a, b, is_match))
    == pairs_across(right, left, (a, b) => leaders_say(trusted, a, b, is_match))
}
