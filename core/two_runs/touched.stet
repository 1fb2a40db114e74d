// The trusted groups that have an item in a changed pair.
//
// The claims here and in examples.stet hold if `is_sound`, which says that the arguments were all
// worked out from the same runs. `tuning_of` proves that they were. It's a condition because a
// `proved require` would be proved again in the release of every program that uses the package.
import ./changes { ChangeKind, PairChanges, Runs, count_for }
import ./examples { ExamplePairs, are_from_runs, example_for, examples_around, is_example }
import ./partners { Companies, Company, are_companies_in, partner_count }
import ./proofs/around {
  company_shows_exact_group, count_around, ends_inside, group_begins_with_leader, is_touched,
  leads_exact_group, led_by, partners_add_up_around,
}
import ./samples { Samples, samples_of }

pub data TouchedGroup {
  items: List<Int>,
  changes: PairChanges,  // The changed pairs that have at least one item in it.
  examples: ExamplePairs,
  was_exact: Bool,
  is_exact: Bool,
}

pub fn TouchedGroup.gain(self) -> Int { @changes.gain() }

pub fn TouchedGroup.is_broken(self) -> Bool { @was_exact and not @is_exact }

pub fn TouchedGroup.is_mended(self) -> Bool { @is_exact and not @was_exact }

pub spec fn first_item(group: TouchedGroup) -> Int { group.items.first() else -1 }

// Whether this is a trusted group that was touched, and all that's said of it is true.
pub spec fn is_true_of(group: TouchedGroup, runs: Runs) -> Bool {
  opaque
  leader = first_item(group)
  group.items.size > 0
    and group.items == led_by(runs.trusted, leader, runs.trusted.size)
    and is_touched(runs, leader)
    and (every kind: ChangeKind {
      count_for(group.changes, kind) == count_around(runs, kind, leader)
    })
    and (every kind: ChangeKind {
      is_example(example_for(group.examples, kind), runs, kind, leader)
    })
    and group.was_exact == leads_exact_group(runs.before, runs.trusted, leader)
    and group.is_exact == leads_exact_group(runs.after, runs.trusted, leader)
}

// They come in the order of their first items.
pub fn touched_groups(runs: Runs, companies: [Companies]) -> List<TouchedGroup> {
  spec is_sound = are_companies_in(companies, runs)

  claim if is_sound {
    result.strictly_sorted((a, b) => first_item(a) < first_item(b))
  }

  claim if is_sound { are_all_touched(result, runs, runs.trusted.size) }

  samples = samples_of(runs)
  var touched = List<TouchedGroup>()
  for leader, items in items_by_leader(runs.trusted) {
    invariant if is_sound { are_all_touched(touched, runs, leader) }

    proof group_begins_with_leader(runs, leader)
    if items.is_empty() { continue }
    if touched_group(items, runs, companies, samples) is some(group) { touched.push(group) }
  }

  touched
}

// Whether these are all the touched groups whose leaders are among the first `size` items.
pub spec fn are_all_touched(groups: [TouchedGroup], runs: Runs, size: Int) -> Bool {
  (every group in groups { is_true_of(group, runs) and 0 <= first_item(group) < size })
    and every leader in 0..size {
      not is_touched(runs, leader) or any group in groups { first_item(group) == leader }
    }
}

fn touched_group(
  items: [Int],
  runs: Runs,
  companies: [Companies],
  samples: Samples,
) -> TouchedGroup? {
  spec is_sound = are_from_runs(items, runs, companies, samples)

  claim if is_sound and result is none { not is_touched(runs, items[0]) }
  claim if is_sound and result is some(group) {
    is_true_of(group, runs) and first_item(group) == items[0]
  }

  changes = changes_around(items, companies)

  // One item's company settles whether the group is exact, and their partners add up to its counts.
  proof if is_sound {
    company_shows_exact_group(runs.before, runs.trusted, items[0])
    company_shows_exact_group(runs.after, runs.trusted, items[0])
    prove every kind: ChangeKind {
      count_for(changes, kind) == count_around(runs, kind, items[0])
    } by {
      partners_add_up_around(runs, kind, items[0])
      sum_same(
        items,
        item => partners_at(companies, item, kind),
        item => partner_count(runs, kind, item),
      )
    }
  }

  if changes == (PairChanges {}) { return none }
  first = companies[items[0]]
  TouchedGroup {
    items,
    changes,
    examples: examples_around(items, runs, companies, samples),
    was_exact: is_exact_company(first.before, items.size),
    is_exact: is_exact_company(first.after, items.size),
  }
}

// The items that each item leads, in rising order.
fn items_by_leader(trusted: [Int?]) -> List<List<Int>> {
  claim result.size == trusted.size
  claim every leader, items in result { items == led_by(trusted, leader, trusted.size) }

  var groups = List.filled(trusted.size, List<Int>())
  for item, leader in trusted {
    invariant every each, items in groups { items == led_by(trusted, each, item) }

    if leader is some(first) { groups[first].push(item) }
  }

  groups
}

// A found or lost pair has both of its items in one trusted group, and so is counted from both.
fn changes_around(items: [Int], companies: [Companies]) -> PairChanges {
  claim every kind: ChangeKind {
    count_for(result, kind)
      == items.sum(item => partners_at(companies, item, kind)) / ends_inside(kind)
  }

  PairChanges {
    found: items.sum(item => companies[item].partners().found) / 2,
    lost: items.sum(item => companies[item].partners().lost) / 2,
    cleared: items.sum(item => companies[item].partners().cleared),
    introduced: items.sum(item => companies[item].partners().introduced),
  }
}

spec fn partners_at(companies: [Companies], item: Int, kind: ChangeKind) -> Int {
  if 0 <= item < companies.size { companies[item].partners_for(kind) } else { 0 }
}

// Whether an item's company is its trusted group, of this size, and no other item.
fn is_exact_company(company: Company, size: Int) -> Bool {
  company.right == size and company.wrong == 0
}
