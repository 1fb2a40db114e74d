import ./helpers { graded, is_close, spelled }
import ./model { Item, Labels }

test "the amounts match the entropies of the items" (items: List<Item>) {
  labels = Labels.of(items)
  proposed = labels.entropy(company => company.proposed)
  trusted = labels.entropy(company => company.trusted)
  joint = labels.entropy(company => company.both)

  information = graded(labels).information()
  expect is_close(information.proposed_entropy(), proposed)
  expect is_close(information.trusted_entropy(), trusted)
  expect is_close(information.mutual, proposed + trusted - joint)
  expect is_close(information.variation(), 2.0 * joint - proposed - trusted)
}

test "splitting costs completeness, and merging costs homogeneity" {
  split = spelled("aabc", "xxyy").information()
  expect split.homogeneity() == 1.0 and is_close(split.completeness(), 2.0 / 3.0)
  expect is_close(split.v_measure(), 0.8)

  merged = spelled("aabb", "xxyz").information()
  expect merged.completeness() == 1.0 and is_close(merged.homogeneity(), 2.0 / 3.0)
}

test "equal groupings score exactly 1, and independent ones exactly 0" {
  equal = spelled("aaabbc-", "xxxyy-z").information()
  expect equal.v_measure() == 1.0 and equal.variation() == 0.0
  expect spelled("aaabbbccc", "xyzxyzxyz").information().v_measure() == 0.0
}

test "an information score that would be 0/0 is none" {
  expect spelled("aab", "xxx").information().homogeneity() is none
  expect spelled("aaa", "xxy").information().completeness() is none
  expect spelled("aaa", "xxx").information().v_measure() is none
  expect spelled("", "").information().v_measure() is none
}
