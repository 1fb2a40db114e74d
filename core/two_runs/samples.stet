// A few items that stand in for a proposed group, so that a search for an example needn't read it.
//
// Call two items of one run's group strangers if both the other run and the trusted set keep them
// apart. That's a cleared pair in a group from before, and an introduced one in a group from after.
// An item that has a stranger in its group has one in the group's sample.
import ../labels { leader_at }
import ./changes { Runs }

// Each group's sample, at its leader.
pub data Samples { before: List<List<Int>>, after: List<List<Int>> }

pub fn samples_of(runs: Runs) -> Samples {
  claim result.are_of(runs)

  Samples {
    before: samples_in(runs.before, runs.after, runs.trusted),
    after: samples_in(runs.after, runs.before, runs.trusted),
  }
}

fn samples_in(run: [Int], other_run: [Int], trusted: [Int?]) -> List<List<Int>> {
  require run.size == trusted.size, other_run.size == trusted.size
  claim are_samples(result, run, other_run, trusted, run.size)

  var samples = List.filled(run.size, List<Int>())
  for item, group in run {
    invariant are_samples(samples, run, other_run, trusted, item)

    // This is what makes five items enough.
    invariant every sample in samples { is_varied(sample, other_run, trusted) }

    proof if 0 <= group < samples.size {
      item_is_covered_or_fits(item, samples[group], other_run, trusted)
    }

    if trusted[item] is not none and not is_covered(item, samples[group], other_run, trusted) {
      samples[group].push(item)
    }
  }

  samples
}

// Whether a stranger to this item is sure to have another in the sample. No two items of a sample
// share both groups, and no three share either. So if two share one of the item's groups, they
// differ in the other, and one of them will do. And of five, at most four share a group with
// anyone.
fn is_covered(item: Int, sample: [Int], other_run: [Int], trusted: [Int?]) -> Bool {
  spec are_items = other_run.size == trusted.size
    and 0 <= item < trusted.size
    and every each in sample { 0 <= each < trusted.size }

  claim if are_items { result == is_crowded_out(item, sample, other_run, trusted) }

  sample.size >= 5
    or sample.any(each => other_run[each] == other_run[item] and trusted[each] == trusted[item])
    or sample.count(each => other_run[each] == other_run[item]) >= 2
    or sample.count(each => trusted[each] == trusted[item]) >= 2
}

pub spec fn Samples.are_of(self, runs: Runs) -> Bool {
  are_samples(@before, runs.before, runs.after, runs.trusted, runs.trusted.size)
    and are_samples(@after, runs.after, runs.before, runs.trusted, runs.trusted.size)
}

// Whether each sample is of its group's judged items, and stands in for those among the first
// `size`.
pub spec fn are_samples(
  samples: [List<Int>],
  run: [Int],
  other_run: [Int],
  trusted: [Int?],
  size: Int,
) -> Bool {
  samples.size == run.size
    and (every group, sample in samples {
      every each in sample {
        run.get(each) == group and leader_at(trusted, each) is not none
      }
    })
    and every item, group in run {
      if item < size and leader_at(trusted, item) is not none {
        0 <= group < samples.size and stands_in_for(samples[group], item, other_run, trusted)
      }
    }
}

spec fn stands_in_for(sample: [Int], item: Int, other_run: [Int], trusted: [Int?]) -> Bool {
  every seeker in 0..trusted.size {
    not are_strangers(seeker, item, other_run, trusted)
      or has_stranger(sample, seeker, other_run, trusted)
  }
}

spec fn has_stranger(sample: [Int], seeker: Int, other_run: [Int], trusted: [Int?]) -> Bool {
  any each in sample { are_strangers(seeker, each, other_run, trusted) }
}

pub spec fn are_strangers(a: Int, b: Int, other_run: [Int], trusted: [Int?]) -> Bool {
  other_run.get(a) != other_run.get(b) and leader_at(trusted, a) != leader_at(trusted, b)
}

// How many of a sample the other run puts with this item.
spec fn run_mates(sample: [Int], other_run: [Int], item: Int) -> Int {
  sample.count(each => other_run.get(each) == other_run.get(item))
}

spec fn trusted_mates(sample: [Int], trusted: [Int?], item: Int) -> Int {
  sample.count(each => leader_at(trusted, each) == leader_at(trusted, item))
}

spec fn is_varied(sample: [Int], other_run: [Int], trusted: [Int?]) -> Bool {
  sample.all_distinct(each => (other_run.get(each), leader_at(trusted, each)))
    and every item in 0..trusted.size {
      run_mates(sample, other_run, item) <= 2 and trusted_mates(sample, trusted, item) <= 2
    }
}

// `is_covered`, for any numbers.
spec fn is_crowded_out(item: Int, sample: [Int], other_run: [Int], trusted: [Int?]) -> Bool {
  sample.size >= 5
    or (any each in sample {
      other_run.get(each) == other_run.get(item)
        and leader_at(trusted, each) == leader_at(trusted, item)
    })
    or run_mates(sample, other_run, item) >= 2
    or trusted_mates(sample, trusted, item) >= 2
}

proof fn item_is_covered_or_fits(item: Int, sample: [Int], other_run: [Int], trusted: [Int?]) {
  require is_varied(sample, other_run, trusted)
  claim if is_crowded_out(item, sample, other_run, trusted) {
    stands_in_for(sample, item, other_run, trusted)
  } else {
    is_varied(sample + [item], other_run, trusted)
  }

  if is_crowded_out(item, sample, other_run, trusted) {
    prove every seeker in 0..trusted.size {
      if are_strangers(seeker, item, other_run, trusted) {
        has_stranger(sample, seeker, other_run, trusted)
      }
    } by {
      crowd_has_a_stranger(seeker, item, sample, other_run, trusted)
    }
  }
}

proof fn crowd_has_a_stranger(
  seeker: Int,
  item: Int,
  sample: [Int],
  other_run: [Int],
  trusted: [Int?],
) {
  require is_varied(sample, other_run, trusted), is_crowded_out(item, sample, other_run, trusted)
  require 0 <= seeker < trusted.size, are_strangers(seeker, item, other_run, trusted)
  claim has_stranger(sample, seeker, other_run, trusted)

  if every each in sample { not are_strangers(seeker, each, other_run, trusted) } {
    sample_without_stranger_is_thin(seeker, item, sample, other_run, trusted)
  }
}

proof fn sample_without_stranger_is_thin(
  seeker: Int,
  item: Int,
  sample: [Int],
  other_run: [Int],
  trusted: [Int?],
) {
  require sample.all_distinct(each => (other_run.get(each), leader_at(trusted, each)))
  require are_strangers(seeker, item, other_run, trusted)
  require every each in sample { not are_strangers(seeker, each, other_run, trusted) }

  claim sample.size <= run_mates(sample, other_run, seeker) + trusted_mates(sample, trusted, seeker)
  claim run_mates(sample, other_run, item) <= 1
  claim trusted_mates(sample, trusted, item) <= 1

  if sample.size > 0 {
    sample_without_stranger_is_thin(seeker, item, sample[..sample.size - 1], other_run, trusted)
  }
}
