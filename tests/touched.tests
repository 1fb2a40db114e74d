// The trusted groups that a tuning touched.
import regroup { Tuning }
import ./helpers { spelled_tuning, tuned }
import ./tuning_model { Entry, Trial, TunedItem, counts }

const broken = (true, false)
const mended = (false, true)

fn entries(tuning: Tuning) -> List<Entry> {
  tuning.groups.map(group => {
    Entry { items: group.items, changes: group.changes, exact: (group.was_exact, group.is_exact) }
  })
}

test "the list matches a look at every trusted group" (items: List<TunedItem>) {
  trial = Trial.of(items)
  tuning = tuned(trial)
  all = trial.trusted_groups().map(group => trial.entry(group))
  expect entries(tuning) == trial.touched()
  expect tuning.broken == all.count(entry => entry.exact == broken)
  expect tuning.mended == all.count(entry => entry.exact == mended)
}

test "a group's counts are what the totals drop by if it's unjudged" (items: List<TunedItem>) {
  tuning = tuned(Trial.of(items))
  for group in Trial.of(items).trusted_groups() {
    var fewer = copy items
    for item in group { fewer[item].trusted = :unjudged }
    (all, rest) = (tuning.changes, tuned(Trial.of(fewer)).changes)
    own = tuning.groups.first_where(listed => listed.items == group)?.changes
      else counts(0, 0, 0, 0)
    expect own.found == all.found - rest.found and own.lost == all.lost - rest.lost
    expect own.cleared == all.cleared - rest.cleared
    expect own.introduced == all.introduced - rest.introduced
  }
}

test "a tuning with no gain can break one group and mend another" {
  tuning = spelled_tuning("aa--", "--bb", "xxyy")
  expect entries(tuning) == [
    Entry { items: [0, 1], changes: counts(0, 1, 0, 0), exact: broken },
    Entry { items: [2, 3], changes: counts(1, 0, 0, 0), exact: mended },
  ]
  expect tuning.groups.map(group => group.gain()) == [-1, 1]
  expect tuning.broken == 1 and tuning.mended == 1
}

test "an item that's alone is a group of one, and the lowest gain comes first" {
  tuning = spelled_tuning("aaabbc-dd", "ppqqqrrss", "xxyyy--zz")
  expect entries(tuning) == [
    Entry { items: [5], changes: counts(0, 0, 0, 1), exact: broken },
    Entry { items: [6], changes: counts(0, 0, 0, 1), exact: broken },
    Entry { items: [0, 1], changes: counts(0, 0, 2, 0), exact: mended },
    Entry { items: [2, 3, 4], changes: counts(2, 0, 2, 0), exact: mended },
  ]
  expect tuning.broken == 2 and tuning.mended == 2
}

test "no group is listed if no judged pair changed" {
  for tuning in [spelled_tuning("aaa-bb", "ppqrss", "xx?-yy"), spelled_tuning("", "", "")] {
    expect tuning.groups.is_empty() and tuning.broken == 0 and tuning.mended == 0
  }
}

test "a pair across two groups counts for both, and an unjudged item spoils no exact group" {
  tuning = spelled_tuning("aaabb", "-ppp-", "xx?yy")
  expect entries(tuning) == [
    Entry { items: [0, 1], changes: counts(0, 1, 0, 1), exact: broken },
    Entry { items: [3, 4], changes: counts(0, 1, 0, 1), exact: broken },
  ]
  expect tuning.groups.map(group => group.gain()) == [-2, -2]
}

test "a group is listed even if its gain is 0" {
  expect entries(spelled_tuning("aabb", "abab", "wxyz")) == List.filled_by(4, item => {
    Entry { items: [item], changes: counts(0, 0, 1, 1), exact: (false, false) }
  })
}
