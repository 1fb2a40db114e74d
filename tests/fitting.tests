// Whether a repair fits groups that have gained or lost items since it was suggested. Deleted
// records are in deletions.tests, and the repairs of one list in fitting_in_lists.tests.
import random
import regroup { PairCounts, apply_all }
import ./helpers {
  drifted, gives, graded, is_refused, names, only_repair, proposal, random_labels, sides, spelled,
}

test "in a merge, new records go with their group" {
  merge = only_repair("aaabb", "xxxxx")
  expect sides(merge) == ([0, 1, 2], [3, 4]) and gives(merge, "aaabbab", "aaaaaaa")
}

test "in a split, new records stay" {
  split = only_repair("aaaaa", "xxxyy")
  expect sides(split) == ([0, 1, 2], [3, 4]) and gives(split, "aaaaaa", "aaanna")
}

test "the moving side still moves when it's now the larger" {
  merge = only_repair("aab", "xxx")
  expect sides(merge) == ([0, 1], [2]) and gives(merge, "aabbbb", "aaaaaa")
}

test "a gained item may be an unjudged one from elsewhere" {
  merge = only_repair("aabc", "xxx?")
  expect sides(merge) == ([0, 1], [2]) and gives(merge, "aabb", "aaaa")
  expect gives(only_repair("aaac", "xxy?"), "aaaa", "aana")
}

test "an unassigned item that now has a group needs no new label" {
  merge = only_repair("--", "xx")
  expect sides(merge) == ([0], [1]) and gives(merge, "-cc", "ccc") and gives(merge, "c-c", "ccc")
  var labels = proposal("-cc")
  expect apply_all([merge], edit labels, []).outcomes == [:made]
}

test "new unassigned records aren't gained by an unassigned item" {
  expect gives(only_repair("--", "xx"), "---", "nn-")
}

test "a list is made in groups that have grown" {
  var labels = proposal("aaabbccccbc-")
  applied = apply_all(spelled("aaabbcccc", "xxxxxyyyz").repairs(9), edit labels, names("n"))
  expect applied.outcomes == [:made, :made] and labels == proposal("aaaaacccnac-")
  expect applied.change == PairCounts { correct: 6, missed: -6, wrong: -3, apart: 3 }
}

test "a repair is refused if it has lost an item, or its sides are already merged" {
  expect is_refused(only_repair("aaabb", "xxxxx"), each("aa-bba", "aaaaaa"))
  expect is_refused(only_repair("aaab", "xx?x"), "aacba")
}

test "a repair is refused if it has gained a judged item, which its promise left out" {
  trusted = each("xxxy", "xxx-")
  expect is_refused(only_repair("aabc", trusted), each("aabb", "aaba", "aabbb"))
  expect is_refused(only_repair("aaac", "xxyz"), each("aaaa", "aaaaa"))
}

// The model doesn't ask which gained items are judged. It makes the repair, and counts every pair.
test "a repair is made just if its sides and promise hold, and no record is gone" (seed: u32) {
  var rng = random.new(seed)
  (labels, new_label) = (random_labels(edit rng, 1 + rng.below(10)), Int('n'))
  loses_last_record = each(false, true)
  for repair in graded(labels).repairs(9) {
    var later = drifted(labels, edit rng)
    if loses_last_record {
      later.proposed.truncate(later.proposed.size - 1)
      later.trusted.truncate(later.trusted.size - 1)
    }

    var alone = copy later.proposed, listed = copy later.proposed
    outcomes = apply_all([repair], edit listed, [new_label]).outcomes
    if later.repaired(repair, labels, new_label) is some(after)
        and after.pairs() == later.pairs().plus(repair.change) {
      repair.apply(edit alone, new_label)
      expect repair.fits(later.proposed) and outcomes == [:made] and alone == after.proposed
    } else {
      expect repair.apply(edit alone, new_label) fails :groups_changed
      expect not repair.fits(later.proposed) and outcomes == [:skipped] and alone == later.proposed
    }

    expect listed == alone
  }
}
