// Searches the table for the repairs that help most, and then finds the items that they involve.
import ./labels { Leaders, is_rising, leader_at }
import ./makeup { rows_are_true }
import ./merges { offer_merges }
import ./overlaps { Table, are_overlaps_of, cells_by, rows_of }
import ./repair { Repair, priced }
import ./shortlist { Plan, Shortlist }
import ./splits { offer_splits }

// The table was made from these leaders.
pub fn best_repairs(table: Table, leaders: Leaders, limit: Int) -> List<Repair> {
  proved require table.has_sizes_of(cells_by(leaders), leaders.proposed.size)
  claim every repair in result { repair.is_priced_by(leaders.trusted) }
  claim every repair in result { repair.has_groups_in(leaders.as_labels()) }

  if limit == 0 { return [] }
  plans = best_plans(table, leaders, limit)
  members = members_of(plans, leaders)
  plans.map(plan => repair_for(plan, members, leaders))
}

fn best_plans(table: Table, leaders: Leaders, limit: Int) -> List<Plan> {
  proved require table.has_sizes_of(cells_by(leaders), leaders.proposed.size)

  overlaps = table.overlap_list()
  rows = rows_of(overlaps)
  proof rows_are_true(rows, overlaps, leaders)
  var best = Shortlist.new(limit)
  offer_splits(rows, edit best)
  offer_merges(rows, edit best)
  best.best_first()
}

// The items of each proposed group that some plan changes.
fn members_of(plans: [Plan], leaders: Leaders) -> Map<Int, List<Int>> {
  claim every group, items in result { items == leaders.members(group) }

  var members = Map<Int, List<Int>>()
  for plan in plans {
    invariant every _, items in members { items.is_empty() }

    match plan {
      :merge(a, b) => for group in [a, b] { members[group] = [] }
      :split(group, _) => members[group] = []
    }
  }

  for item, group in leaders.proposed {
    invariant every leader, items in members {
      items == range_list(0, item).filter(done => leaders.proposed.get(done) == leader)
    }

    if edit members.get(group) is some(items) { items.push(item) }
  }

  members
}

fn repair_for(plan: Plan, members: Map<Int, List<Int>>, leaders: Leaders) -> Repair {
  proved require every group, items in members { items == leaders.members(group) }
  claim result.is_priced_by(leaders.trusted)
  claim result.has_groups_in(leaders.as_labels())

  trusted = leaders.trusted
  match plan {
    :merge(a, b) => {
      (larger, smaller) = if members[a].size >= members[b].size { (a, b) } else { (b, a) }
      priced(:merge, members[larger], members[smaller], trusted)
    }
    :split(group, leaving) => {
      var staying = List<Int>(), moving = List<Int>()
      items = members[group]
      for at, item in items {
        invariant moving == items[..at].filter(done => leaves(done, leaving, trusted))
        invariant staying == items[..at].filter(done => not leaves(done, leaving, trusted))

        if trusted[item] is some(leader) and leaving.has(leader) {
          moving.push(item)
        } else {
          staying.push(item)
        }
      }

      priced(:split, staying, moving, trusted)
    }
  }
}

spec fn leaves(item: Int, leaving: Set<Int>, trusted: [Int?]) -> Bool {
  leader_at(trusted, item) is some(leader) and leaving.has(leader)
}
