// Counts each item's partners, which are the items that it makes a changed pair with. It goes by
// the sizes of groups, and never looks at a pair.
import ../labels { leader_at, leaders, leaders_say }
import ../lemmas/counting { pairs_by_ends }
import ./changes { ChangeKind, PairChanges, Runs, count_for, have_same_leader }

// The judged items in an item's group: those that belong with it, as it does itself, and the rest.
pub data Company { right: Int, wrong: Int }

// An item's company in each run, and the part of it that's there in both.
pub data Companies { before: Company, after: Company, kept: Company }

pub fn Companies.partners(self) -> PairChanges {
  PairChanges {
    found: @after.right - @kept.right,
    lost: @before.right - @kept.right,
    cleared: @before.wrong - @kept.wrong,
    introduced: @after.wrong - @kept.wrong,
  }
}

// `partners`, in exact arithmetic.
pub spec fn Companies.partners_for(self, kind: ChangeKind) -> Int {
  match kind {
    :found => @after.right - @kept.right
    :lost => @before.right - @kept.right
    :cleared => @before.wrong - @kept.wrong
    :introduced => @after.wrong - @kept.wrong
  }
}

pub spec fn partner_count(runs: Runs, kind: ChangeKind, item: Int) -> Int {
  range_list(0, runs.trusted.size).count(other => runs.is_change(kind, item, other))
}

pub spec fn company_size(groups: [Int], trusted: [Int?], item: Int, is_match: Bool) -> Int {
  range_list(0, trusted.size).count(
    other => have_same_leader(groups, item, other) and leaders_say(trusted, item, other, is_match)
  )
}

pub spec fn Company.is_of(self, item: Int, groups: [Int], trusted: [Int?]) -> Bool {
  @right == company_size(groups, trusted, item, true)
    and @wrong == company_size(groups, trusted, item, false)
}

pub spec fn are_companies_in(companies: [Companies], runs: Runs) -> Bool {
  companies.size == runs.trusted.size and every item, each in companies {
    each.before.is_of(item, runs.before, runs.trusted)
      and each.after.is_of(item, runs.after, runs.trusted)
      and every kind: ChangeKind { each.partners_for(kind) == partner_count(runs, kind, item) }
  }
}

pub fn companies_of(runs: Runs) -> List<Companies> {
  claim are_companies_in(result, runs)

  both = intersected(runs.before, runs.after)
  prove every item in 0..both.size { has_partners_left_over(runs, both, item) } by {
    partners_are_left_over(runs, both, item)
  }

  before = company_in(runs.before, runs.trusted)
  after = company_in(runs.after, runs.trusted)
  kept = company_in(both, runs.trusted)
  List.filled_by(runs.trusted.size, item => Companies {
    before: before[item],
    after: after[item],
    kept: kept[item],
  })
}

// Takes each item's leader. An unjudged item has no company.
fn company_in(groups: [Int], trusted: [Int?]) -> List<Company> {
  require groups.size == trusted.size
  claim result.size == groups.size
  claim every item, company in result { company.is_of(item, groups, trusted) }

  cells = intersected(groups, trusted)
  (group_sizes, cell_sizes) = (judged_sizes(groups, trusted), judged_sizes(cells, trusted))
  prove every item in 0..groups.size { has_company_by_sizes(groups, cells, trusted, item) } by {
    sizes_give_company(groups, cells, trusted, item)
  }

  List.filled_by(groups.size, item => {
    if trusted[item] is none { return Company { right: 0, wrong: 0 } }
    right = cell_sizes[cells[item]]
    Company { right, wrong: group_sizes[groups[item]] - right }
  })
}

// The leaders of the grouping that has two items together just if both of these do.
fn intersected<Label: Key + Plain>(groups: [Int], others: [Label]) -> List<Int> {
  require groups.size == others.size
  claim is_intersection(result, groups, others)

  leaders(List.filled_by(groups.size, item => some((groups[item], others[item]))))
}

// How many judged items each item leads.
fn judged_sizes(groups: [Int], trusted: [Int?]) -> List<Int> {
  claim result.size == groups.size
  claim every group, size in result { size == judged_size(groups, trusted, group, groups.size) }

  var sizes = List.filled(groups.size, 0)
  for item, group in groups {
    invariant every each, size in sizes { size == judged_size(groups, trusted, each, item) }

    if trusted[item] is not none { sizes[group] += 1 }
  }

  sizes
}

// Each changed pair is counted from both of its items.
pub fn all_changes(companies: [Companies]) -> PairChanges {
  claim every kind: ChangeKind {
    count_for(result, kind) == companies.sum(each => each.partners_for(kind)) / 2
  }

  PairChanges {
    found: companies.sum(each => each.partners().found) / 2,
    lost: companies.sum(each => each.partners().lost) / 2,
    cleared: companies.sum(each => each.partners().cleared) / 2,
    introduced: companies.sum(each => each.partners().introduced) / 2,
  }
}

spec fn is_intersection<Label: Exact + Equal>(both: [Int], groups: [Int], others: [Label]) -> Bool {
  both.size == groups.size and both.size == others.size and every a in 0..both.size {
    every b in 0..both.size {
      (both[a] == both[b]) == (groups[a] == groups[b] and others[a] == others[b])
    }
  }
}

// How many of the first `size` items are judged and in this group.
spec fn judged_size(groups: [Int], trusted: [Int?], group: Int, size: Int) -> Int {
  range_list(0, size)
    .count(item => groups.get(item) == group and leader_at(trusted, item) is not none)
}

spec fn has_company_by_sizes(groups: [Int], cells: [Int], trusted: [Int?], item: Int) -> Bool {
  (right, wrong) =
    (company_size(groups, trusted, item, true), company_size(groups, trusted, item, false))
  if leader_at(trusted, item) is none { return right == 0 and wrong == 0 }
  cells.get(item) is some(cell)
    and groups.get(item) is some(group)
    and right == judged_size(cells, trusted, cell, trusted.size)
    and right + wrong == judged_size(groups, trusted, group, trusted.size)
}

proof fn sizes_give_company(groups: [Int], cells: [Int], trusted: [Int?], item: Int) {
  require is_intersection(cells, groups, trusted)
  claim has_company_by_sizes(groups, cells, trusted, item)
}

// An item's partners are its company in one run, less the company that it has in both.
spec fn has_partners_left_over(runs: Runs, both: [Int], item: Int) -> Bool {
  every kind: ChangeKind {
    run = if kind is :lost | :cleared { runs.before } else { runs.after }
    is_match = kind is :found | :lost
    partner_count(runs, kind, item)
      == company_size(run, runs.trusted, item, is_match)
        - company_size(both, runs.trusted, item, is_match)
  }
}

proof fn partners_are_left_over(runs: Runs, both: [Int], item: Int) {
  require is_intersection(both, runs.before, runs.after)
  claim has_partners_left_over(runs, both, item)
}

pub proof fn partners_add_up(companies: [Companies], runs: Runs, kind: ChangeKind) {
  require are_companies_in(companies, runs)
  claim companies.sum(each => each.partners_for(kind)) == 2 * runs.total(kind)

  pairs_by_ends(
    companies.size,
    (a, b) => runs.is_change(kind, a, b),
    (a, b) => runs.is_change(kind, a, b),
    2,
  )
  prove every size in 0..=companies.size {
    companies[..size].sum(each => each.partners_for(kind))
      == range_list(0, size).sum(item => partner_count(runs, kind, item))
  }
}
