// Which side of a split stays. A part is a proposed group's items from one trusted group. It's all
// proofs.
import ../../../labels { Leaders, Verdict, belong_together, is_judged, leader_at, together }
import ../../repair { Repair }
import ../../sides { part_among }

// The size of the part that an item is in, or 0 if it's alone or unjudged.
pub spec fn part_size<P: Equal, T: Equal>(proposed: [P?], trusted: [Verdict<T>], item: Int) -> Int {
  if trusted.get(item) is not some(:group(_)) { return 0 }
  range_list(0, proposed.size)
    .count(other => together(proposed, item, other) and belong_together(trusted, item, other))
}

// Whether every unjudged item stays, and so does a part that's as large as any that moves.
pub spec fn keeps_largest_part<P: Equal, T: Equal>(
  split: Repair,
  proposed: [P?],
  trusted: [Verdict<T>],
) -> Bool {
  every item in split.moving {
    is_judged(trusted, item) and any other in split.staying {
      part_size(proposed, trusted, other) >= part_size(proposed, trusted, item)
    }
  }
}

// The next two say the same in terms of leaders.
spec fn part_size_by(leaders: Leaders, item: Int) -> Int {
  part_among(leaders.members(leaders.proposed.get(item) else -1), item, leaders)
}

pub spec fn keeps_largest_part_by(split: Repair, leaders: Leaders) -> Bool {
  opaque
  every item in split.moving {
    leader_at(leaders.trusted, item) is not none
      and any other in split.staying { part_size_by(leaders, other) >= part_size_by(leaders, item) }
  }
}

spec fn are_leaders_of<P: Equal, T: Equal>(
  leaders: Leaders,
  proposed: [P?],
  trusted: [Verdict<T>],
) -> Bool {
  size = leaders.proposed.size
  proposed.size == size
    and trusted.size == size
    and (every a in 0..size {
      leaders.alone[a] == (trusted[a] is :alone)
        and if leaders.trusted[a] is some(first) { belong_together(trusted, first, a) }
    })
    and every a in 0..size {
      every b in 0..size {
        (leaders.proposed[a] == leaders.proposed[b]) == together(proposed, a, b)
          and (leaders.trusted[a] is not none and leaders.trusted[a] == leaders.trusted[b])
            == belong_together(trusted, a, b)
      }
    }
}

pub proof fn parts_are_the_labels<P: Equal, T: Equal>(
  split: Repair,
  leaders: Leaders,
  proposed: [P?],
  trusted: [Verdict<T>],
) {
  require are_leaders_of(leaders, proposed, trusted), keeps_largest_part_by(split, leaders)
  claim keeps_largest_part(split, proposed, trusted)

  prove every item: Int {
    part_size_by(leaders, item) == part_size(proposed, trusted, item)
  } by {
    part_has_same_size(item, leaders, proposed, trusted)
  }
}

proof fn part_has_same_size<P: Equal, T: Equal>(
  item: Int,
  leaders: Leaders,
  proposed: [P?],
  trusted: [Verdict<T>],
) {
  require are_leaders_of(leaders, proposed, trusted)
  claim part_size_by(leaders, item) == part_size(proposed, trusted, item)

  if leader_at(leaders.trusted, item) is some(leader) {
    count_same(
      range_list(0, proposed.size),
      other => leaders.proposed.get(other) == leaders.proposed[item]
        and leader_at(leaders.trusted, other) == leader,
      other => together(proposed, item, other) and belong_together(trusted, item, other),
    )
  }
}
