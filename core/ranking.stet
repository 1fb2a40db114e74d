// Searches the table for the repairs that help most, and then finds the items that they involve.
import ./labels { Leaders }
import ./merges { offer_merges }
import ./overlaps { Table, rows_of }
import ./repair { Repair, priced }
import ./shortlist { Plan, Shortlist }
import ./splits { offer_splits }

// The table was made from these leaders.
pub fn best_repairs(table: Table, leaders: Leaders, limit: Int) -> List<Repair> {
  claim every repair in result { repair.is_priced_by(leaders.trusted) }

  if limit == 0 { return [] }
  plans = best_plans(table, limit)
  members = members_of(plans, leaders.proposed)
  plans.map(plan => repair_for(plan, members, leaders.trusted))
}

fn best_plans(table: Table, limit: Int) -> List<Plan> {
  overlaps = table.overlap_list()
  rows = rows_of(overlaps)
  var best = Shortlist.new(limit)
  offer_splits(rows, edit best)
  offer_merges(rows, edit best)
  best.best_first()
}

// The items of each proposed group that some plan changes.
fn members_of(plans: [Plan], proposed: [Int]) -> Map<Int, List<Int>> {
  var members = Map<Int, List<Int>>()
  for plan in plans {
    match plan {
      :merge(a, b) => for group in [a, b] { members[group] = [] }
      :split(group, _) => members[group] = []
    }
  }

  for item, group in proposed {
    if edit members.get(group) is some(items) { items.push(item) }
  }

  members
}

fn repair_for(plan: Plan, members: Map<Int, List<Int>>, trusted: [Int?]) -> Repair {
  claim result.is_priced_by(trusted)

  match plan {
    :merge(a, b) => {
      (larger, smaller) = if members[a].size >= members[b].size { (a, b) } else { (b, a) }
      priced(:merge, members[larger], members[smaller], trusted)
    }
    :split(group, leaving) => {
      var staying = List<Int>(), moving = List<Int>()
      for item in members[group] {
        if trusted[item] is some(leader) and leaving.has(leader) {
          moving.push(item)
        } else {
          staying.push(item)
        }
      }

      priced(:split, staying, moving, trusted)
    }
  }
}
