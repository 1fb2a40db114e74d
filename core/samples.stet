// A few items that stand in for a proposed group, so that a search for an example needn't read it.
//
// Call two items of one run's group strangers if both the other run and the trusted set keep them
// apart. That's a cleared pair in a group from before, and an introduced one in a group from after.
// An item that has a stranger in its group has one in the group's sample.
import ./changes { Runs }

// Each group's sample, at its leader.
pub data Samples { before: List<List<Int>>, after: List<List<Int>> }

pub fn samples_of(runs: Runs) -> Samples {
  Samples {
    before: samples_in(runs.before, runs.after, runs.trusted),
    after: samples_in(runs.after, runs.before, runs.trusted),
  }
}

fn samples_in(run: [Int], other_run: [Int], trusted: [Int?]) -> List<List<Int>> {
  var samples = List.filled(run.size, List<Int>())
  for item, group in run {
    if trusted[item] is not none and not is_covered(item, samples[group], other_run, trusted) {
      samples[group].push(item)
    }
  }

  samples
}

// Whether a stranger to this item is sure to have another in the sample. No two items of a sample
// share both groups, and no three share either. So if two share one of the item's groups, they
// differ in the other, and one of them will do. And of five, at most four share a group with
// anyone.
fn is_covered(item: Int, sample: [Int], other_run: [Int], trusted: [Int?]) -> Bool {
  sample.size >= 5
    or sample.any(each => other_run[each] == other_run[item] and trusted[each] == trusted[item])
    or sample.count(each => other_run[each] == other_run[item]) >= 2
    or sample.count(each => trusted[each] == trusted[item]) >= 2
}
