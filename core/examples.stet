// Finds a trusted group's example of each kind of change.
import ./changes { ChangeKind, Runs, count_for }
import ./partners { Companies }
import ./samples { Samples }

// One pair for each count that's above 0, with its lower item first.
pub data ExamplePairs {
  found: (Int, Int)? = none,
  lost: (Int, Int)? = none,
  cleared: (Int, Int)? = none,
  introduced: (Int, Int)? = none,
}

// It takes time in proportion to the group's items.
pub fn examples_around(
  items: [Int],
  runs: Runs,
  companies: [Companies],
  samples: Samples,
) -> ExamplePairs {
  ExamplePairs {
    found: example_of(:found, items, runs, companies, samples),
    lost: example_of(:lost, items, runs, companies, samples),
    cleared: example_of(:cleared, items, runs, companies, samples),
    introduced: example_of(:introduced, items, runs, companies, samples),
  }
}

fn example_of(
  kind: ChangeKind,
  items: [Int],
  runs: Runs,
  companies: [Companies],
  samples: Samples,
) -> (Int, Int)? {
  item = try items.first_where(each => count_for(companies[each].partners(), kind) > 0)
  candidates: [Int] = match kind {
    :found | :lost => items
    :cleared => samples.before[runs.before[item]]
    :introduced => samples.after[runs.after[item]]
  }

  partner = try candidates.first_where(each => runs.has_change(kind, item, each))
  (min(item, partner), max(item, partner))
}
