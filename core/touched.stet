// The trusted groups that have an item in a changed pair.
import ./changes { PairChanges, Runs }
import ./examples { ExamplePairs, examples_around }
import ./partners { Companies, Company }
import ./samples { samples_of }

pub data TouchedGroup {
  items: List<Int>,
  changes: PairChanges,  // The changed pairs that have at least one item in it.
  examples: ExamplePairs,
  was_exact: Bool,
  is_exact: Bool,
}

pub fn TouchedGroup.gain(self) -> Int { @changes.gain() }

pub fn TouchedGroup.is_broken(self) -> Bool { @was_exact and not @is_exact }

pub fn TouchedGroup.is_mended(self) -> Bool { @is_exact and not @was_exact }

// They come in the order of their first items.
pub fn touched_groups(runs: Runs, companies: [Companies]) -> List<TouchedGroup> {
  samples = samples_of(runs)
  var touched = List<TouchedGroup>()
  for items in items_by_leader(runs.trusted) {
    changes = changes_around(items, companies)
    if changes == (PairChanges {}) { continue }
    first = companies[items[0]]
    touched.push(TouchedGroup {
      items,
      changes,
      examples: examples_around(items, runs, companies, samples),
      was_exact: is_whole_group(first.before, items.size),
      is_exact: is_whole_group(first.after, items.size),
    })
  }

  touched
}

// The items that each item leads, in rising order.
fn items_by_leader(trusted: [Int?]) -> List<List<Int>> {
  var groups = List.filled(trusted.size, List<Int>())
  for item, leader in trusted {
    if leader is some(first) { groups[first].push(item) }
  }

  groups
}

// A found or lost pair has both of its items in one trusted group, and so is counted from both.
fn changes_around(items: [Int], companies: [Companies]) -> PairChanges {
  PairChanges {
    found: items.sum(item => companies[item].partners().found) / 2,
    lost: items.sum(item => companies[item].partners().lost) / 2,
    cleared: items.sum(item => companies[item].partners().cleared),
    introduced: items.sum(item => companies[item].partners().introduced),
  }
}

// Whether an item's company is its trusted group, of this size, and no other item.
fn is_whole_group(company: Company, size: Int) -> Bool {
  company.right == size and company.wrong == 0
}
