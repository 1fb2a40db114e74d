// What's said of one trusted group, and why its items' company is enough to say it. It's all
// proofs.
import ../../labels { is_rising, leader_at, leaders_say }
import ../../lemmas/counting { pairs_by_ends, pairs_none, pairs_where }
import ../changes { ChangeKind, Runs, have_same_leader }
import ../partners { company_size, partner_count }

// Those of the first `size` items that this one leads.
pub spec fn led_by(trusted: [Int?], leader: Int, size: Int) -> [Int] {
  claim is_rising(result)
  claim every item in result { 0 <= item < size and leader_at(trusted, item) == leader }
  claim every item in 0..size { result.has(item) == (leader_at(trusted, item) == leader) }

  range_list(0, size).filter(item => leader_at(trusted, item) == leader)
}

pub spec fn touches(runs: Runs, kind: ChangeKind, leader: Int, a: Int, b: Int) -> Bool {
  runs.is_change(kind, a, b)
    and (leader_at(runs.trusted, a) == leader or leader_at(runs.trusted, b) == leader)
}

// The pairs that changed in this way, and have at least one item in this leader's group.
pub spec fn count_around(runs: Runs, kind: ChangeKind, leader: Int) -> Int {
  pairs_where(runs.trusted.size, (a, b) => touches(runs, kind, leader, a, b))
}

pub spec fn is_touched(runs: Runs, leader: Int) -> Bool {
  count_around(runs, :found, leader) != 0
    or count_around(runs, :lost, leader) != 0
    or count_around(runs, :cleared, leader) != 0
    or count_around(runs, :introduced, leader) != 0
}

// Whether this item leads a trusted group, and its proposed group has just those judged items.
pub spec fn leads_exact_group(groups: [Int], trusted: [Int?], leader: Int) -> Bool {
  leader_at(trusted, leader) == leader and every item in 0..trusted.size {
    trusted[item] is none or have_same_leader(groups, leader, item) == (trusted[item] == leader)
  }
}

pub spec fn ends_inside(kind: ChangeKind) -> Int {
  if kind is :found | :lost { 2 } else { 1 }
}

pub proof fn partners_add_up_around(runs: Runs, kind: ChangeKind, leader: Int) {
  spec size = runs.trusted.size

  claim led_by(runs.trusted, leader, size).sum(item => partner_count(runs, kind, item))
    == ends_inside(kind) * count_around(runs, kind, leader)

  pairs_by_ends(
    size,
    (a, b) => touches(runs, kind, leader, a, b),
    (a, b) => leader_at(runs.trusted, a) == leader and runs.is_change(kind, a, b),
    ends_inside(kind),
  )
  only_members_count(runs, kind, leader, size)
}

proof fn only_members_count(runs: Runs, kind: ChangeKind, leader: Int, size: Int) {
  claim led_by(runs.trusted, leader, size).sum(item => partner_count(runs, kind, item))
    == range_list(0, size).sum(
      a => range_list(0, runs.trusted.size)
        .count(b => leader_at(runs.trusted, a) == leader and runs.is_change(kind, a, b))
    )

  if size > 0 {
    last = size - 1
    only_members_count(runs, kind, leader, last)
    earlier = led_by(runs.trusted, leader, last)
    prove led_by(runs.trusted, leader, size)
      == if leader_at(runs.trusted, last) == leader { earlier + [last] } else { earlier }
  }
}

// An item leads a group that begins with it, or else it leads nothing, and no change is counted for
// it.
pub proof fn group_begins_with_leader(runs: Runs, leader: Int) {
  spec items = led_by(runs.trusted, leader, runs.trusted.size)

  claim if items.size > 0 { items[0] == leader } else { not is_touched(runs, leader) }

  if items.is_empty() {
    prove every kind: ChangeKind { count_around(runs, kind, leader) == 0 } by {
      pairs_none(runs.trusted.size, (a, b) => touches(runs, kind, leader, a, b))
    }
  }
}

pub proof fn company_shows_exact_group(groups: [Int], trusted: [Int?], leader: Int) {
  require leader_at(trusted, leader) == leader
  claim leads_exact_group(groups, trusted, leader)
    == (company_size(groups, trusted, leader, true) == led_by(trusted, leader, trusted.size).size
      and company_size(groups, trusted, leader, false) == 0)

  company_shows_exact_so_far(groups, trusted, leader, trusted.size)
}

proof fn company_shows_exact_so_far(groups: [Int], trusted: [Int?], leader: Int, size: Int) {
  spec items = range_list(0, size)
  spec right = items.count(
    other => have_same_leader(groups, leader, other) and leaders_say(trusted, leader, other, true)
  )
  spec wrong = items.count(
    other => have_same_leader(groups, leader, other) and leaders_say(trusted, leader, other, false)
  )

  require leader_at(trusted, leader) == leader, 0 <= size <= trusted.size

  claim right <= led_by(trusted, leader, size).size
  claim (right == led_by(trusted, leader, size).size and wrong == 0) == every item in 0..size {
    trusted[item] is none or have_same_leader(groups, leader, item) == (trusted[item] == leader)
  }

  if size > 0 {
    company_shows_exact_so_far(groups, trusted, leader, size - 1)
  }
}
