// Counts each item's partners, which are the items that it makes a changed pair with. It goes by
// the sizes of groups, and never looks at a pair.
import ./changes { PairChanges, Runs }
import ./labels { leaders }

// The judged items in an item's group: those that belong with it, as it does itself, and the rest.
pub data Company { right: Int, wrong: Int }

// An item's company in each run, and the part of it that's there in both.
pub data Companies { before: Company, after: Company, kept: Company }

pub fn Companies.partners(self) -> PairChanges {
  PairChanges {
    found: @after.right - @kept.right,
    lost: @before.right - @kept.right,
    cleared: @before.wrong - @kept.wrong,
    introduced: @after.wrong - @kept.wrong,
  }
}

pub fn companies_of(runs: Runs) -> List<Companies> {
  before = company_in(runs.before, runs.trusted)
  after = company_in(runs.after, runs.trusted)
  kept = company_in(intersected(runs.before, runs.after), runs.trusted)
  List.filled_by(runs.trusted.size, item => Companies {
    before: before[item],
    after: after[item],
    kept: kept[item],
  })
}

// Takes each item's leader. An unjudged item has no company.
fn company_in(groups: [Int], trusted: [Int?]) -> List<Company> {
  cells = intersected(groups, trusted)
  (group_sizes, cell_sizes) = (judged_sizes(groups, trusted), judged_sizes(cells, trusted))
  List.filled_by(groups.size, item => {
    if trusted[item] is none { return Company { right: 0, wrong: 0 } }
    right = cell_sizes[cells[item]]
    Company { right, wrong: group_sizes[groups[item]] - right }
  })
}

// The leaders of the grouping that has two items together just if both of these do.
fn intersected<Label: Key + Plain>(groups: [Int], others: [Label]) -> List<Int> {
  leaders(List.filled_by(groups.size, item => some((groups[item], others[item]))))
}

// How many judged items each item leads.
fn judged_sizes(groups: [Int], trusted: [Int?]) -> List<Int> {
  var sizes = List.filled(groups.size, 0)
  for item, group in groups {
    if trusted[item] is not none { sizes[group] += 1 }
  }

  sizes
}

// Each changed pair is counted from both of its items.
pub fn all_changes(companies: [Companies]) -> PairChanges {
  PairChanges {
    found: companies.sum(each => each.partners().found) / 2,
    lost: companies.sum(each => each.partners().lost) / 2,
    cleared: companies.sum(each => each.partners().cleared) / 2,
    introduced: companies.sum(each => each.partners().introduced) / 2,
  }
}
