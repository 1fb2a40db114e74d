// Finds a trusted group's example of each kind of change.
import ../lemmas/counting { pair_is_counted }
import ./changes { ChangeKind, Runs, count_for }
import ./partners { Companies, are_companies_in, partner_count }
import ./proofs/around { count_around, led_by, partners_add_up_around, touches }
import ./samples { Samples, are_strangers }

// One pair for each count that's above 0, with its lower item first.
pub data ExamplePairs {
  found: (Int, Int)? = none,
  lost: (Int, Int)? = none,
  cleared: (Int, Int)? = none,
  introduced: (Int, Int)? = none,
}

// It takes time in proportion to the group's items.
pub fn examples_around(
  items: [Int],
  runs: Runs,
  companies: [Companies],
  samples: Samples,
) -> ExamplePairs {
  claim if are_from_runs(items, runs, companies, samples) {
    every kind: ChangeKind { is_example(example_for(result, kind), runs, kind, items[0]) }
  }

  ExamplePairs {
    found: example_of(:found, items, runs, companies, samples),
    lost: example_of(:lost, items, runs, companies, samples),
    cleared: example_of(:cleared, items, runs, companies, samples),
    introduced: example_of(:introduced, items, runs, companies, samples),
  }
}

fn example_of(
  kind: ChangeKind,
  items: [Int],
  runs: Runs,
  companies: [Companies],
  samples: Samples,
) -> (Int, Int)? {
  spec is_sound = are_from_runs(items, runs, companies, samples)

  claim if is_sound { is_example(result, runs, kind, items[0]) }

  proof if is_sound {
    counted_pair_has_an_item(runs, kind, items[0])
    prove every each in items {
      companies[each].partners_for(kind) == partner_count(runs, kind, each)
    }
  }

  item = try items.first_where(each => count_for(companies[each].partners(), kind) > 0)
  proof if is_sound { partner_is_a_candidate(runs, samples, kind, item, items[0]) }
  candidates: [Int] = match kind {
    :found | :lost => items
    :cleared => samples.before[runs.before[item]]
    :introduced => samples.after[runs.after[item]]
  }

  partner = try candidates.first_where(each => runs.has_change(kind, item, each))
  pair = (min(item, partner), max(item, partner))
  proof if is_sound { example_is_counted(runs, kind, items[0], pair.0, pair.1) }
  pair
}

// Whether the items are a trusted group of these runs, and the rest was worked out from them too.
// touched.stet says why claims have this as a condition.
pub spec fn are_from_runs(
  items: [Int],
  runs: Runs,
  companies: [Companies],
  samples: Samples,
) -> Bool {
  items.size > 0
    and items == led_by(runs.trusted, items[0], runs.trusted.size)
    and are_companies_in(companies, runs)
    and samples.are_of(runs)
}

pub spec fn example_for(examples: ExamplePairs, kind: ChangeKind) -> (Int, Int)? {
  match kind {
    :found => examples.found
    :lost => examples.lost
    :cleared => examples.cleared
    :introduced => examples.introduced
  }
}

pub spec fn is_example(pair: (Int, Int)?, runs: Runs, kind: ChangeKind, leader: Int) -> Bool {
  (low, high) = pair else return count_around(runs, kind, leader) == 0
  count_around(runs, kind, leader) > 0 and low < high and touches(runs, kind, leader, low, high)
}

proof fn counted_pair_has_an_item(runs: Runs, kind: ChangeKind, leader: Int) {
  spec items = led_by(runs.trusted, leader, runs.trusted.size)

  claim count_around(runs, kind, leader) == 0
    or any item in items { partner_count(runs, kind, item) > 0 }

  partners_add_up_around(runs, kind, leader)
}

proof fn partner_is_a_candidate(
  runs: Runs,
  samples: Samples,
  kind: ChangeKind,
  item: Int,
  leader: Int,
) {
  spec items = led_by(runs.trusted, leader, runs.trusted.size)

  require samples.are_of(runs), items.has(item), partner_count(runs, kind, item) > 0

  claim match kind {
    :found | :lost => any each in items { runs.is_change(kind, item, each) }
    :cleared => any each in samples.before[runs.before[item]] { runs.is_change(kind, item, each) }
    :introduced => any each in samples.after[runs.after[item]] { runs.is_change(kind, item, each) }
  }

  if range_list(0, runs.trusted.size).first_where(other => runs.is_change(kind, item, other))
      is some(other) {
    prove if kind is :found | :lost { items.has(other) }
    prove if kind is :cleared { are_strangers(item, other, runs.after, runs.trusted) }
    prove if kind is :introduced { are_strangers(item, other, runs.before, runs.trusted) }
  }
}

proof fn example_is_counted(runs: Runs, kind: ChangeKind, leader: Int, low: Int, high: Int) {
  require low < high, touches(runs, kind, leader, low, high)
  claim count_around(runs, kind, leader) > 0

  pair_is_counted(runs.trusted.size, (a, b) => touches(runs, kind, leader, a, b), low, high)
}
