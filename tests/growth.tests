// Repairs to labels that have gained or lost items since they were suggested.
import random
import regroup { Applied, PairCounts, Repair, apply_all }
import ./helpers { drifted, graded, names, proposal, random_labels, spelled }

fn only_repair(proposed: Str, trusted: Str) -> Repair {
  [repair] = spelled(proposed, trusted).repairs(9) else panic("there's one repair")
  repair
}

fn sides(repair: Repair) -> (List<Int>, List<Int>) { (repair.staying.value, repair.moving.value) }

// Whether it fits, and both `apply` and `apply_all` turn `before` into `after`.
fn gives(repair: Repair, before: Str, after: Str) -> Bool {
  var alone = proposal(before), listed = proposal(before)
  repair.apply(edit alone, Int('n'))
  repair.fits(proposal(before))
    and apply_all([repair], edit listed, names("n")).outcomes == [:made]
    and alone == proposal(after)
    and listed == proposal(after)
}

// Whether it doesn't fit, and both `apply` and `apply_all` leave the labels alone.
fn is_refused(repair: Repair, before: Str) -> Bool {
  var labels = proposal(before)
  repair.apply(edit labels, Int('n')) catch :groups_changed {
    return not repair.fits(labels)
      and apply_all([repair], edit labels, names("n")).outcomes == [:skipped]
      and labels == proposal(before)
  }

  false
}

test "in a merge, new records go with their group" {
  merge = only_repair("aaabb", "xxxxx")
  expect sides(merge) == ([0, 1, 2], [3, 4]) and gives(merge, "aaabbab", "aaaaaaa")
}

test "in a split, new records stay" {
  split = only_repair("aaaaa", "xxxyy")
  expect sides(split) == ([0, 1, 2], [3, 4]) and gives(split, "aaaaaa", "aaanna")
}

test "the moving side still moves when it's now the larger" {
  merge = only_repair("aab", "xxx")
  expect sides(merge) == ([0, 1], [2]) and gives(merge, "aabbbb", "aaaaaa")
}

test "a gained item may be an unjudged one from elsewhere" {
  merge = only_repair("aabc", "xxx?")
  expect sides(merge) == ([0, 1], [2]) and gives(merge, "aabb", "aaaa")
  expect gives(only_repair("aaac", "xxy?"), "aaaa", "aana")
}

test "an unassigned item that now has a group needs no new label" {
  merge = only_repair("--", "xx")
  expect sides(merge) == ([0], [1]) and gives(merge, "-cc", "ccc") and gives(merge, "c-c", "ccc")
  var labels = proposal("-cc")
  expect apply_all([merge], edit labels, []).outcomes == [:made]
}

test "new unassigned records aren't gained by an unassigned item" {
  expect gives(only_repair("--", "xx"), "---", "nn-")
}

test "a repair is refused if it has lost an item, or its sides are already merged" {
  expect is_refused(only_repair("aaabb", "xxxxx"), each("aa-bba", "aaaaaa"))
  expect is_refused(only_repair("aaab", "xx?x"), "aacba")
}

test "a list is made in groups that have grown" {
  var labels = proposal("aaabbccccbc-")
  applied = apply_all(spelled("aaabbcccc", "xxxxxyyyz").repairs(9), edit labels, names("n"))
  expect applied.outcomes == [:made, :made] and labels == proposal("aaaaacccnac-")
  expect applied.change == PairCounts { correct: 6, missed: -6, wrong: -3, apart: 3 }
}

test "a repair is refused if it has gained a judged item, which its promise left out" {
  trusted = each("xxxy", "xxx-")
  expect is_refused(only_repair("aabc", trusted), each("aabb", "aaba", "aabbb"))
  expect is_refused(only_repair("aaac", "xxyz"), each("aaaa", "aaaaa"))
}

test "each repair in a list goes by its own trusted set" {
  repairs = [only_repair("aabc", "xxxy"), only_repair("aabc", "xxx?")]
  var labels = proposal("aabb")
  expect apply_all(repairs, edit labels, []).outcomes == [:skipped, :made]
  expect labels == proposal("aaaa")
}

test "a group that was just repaired is looked at again for another trusted set" {
  repairs = [
    only_repair("aabcd", "xxx??"),
    only_repair("aaacd", "xxy??"),
    only_repair("aabcd", "xx?yx"),
  ]
  var labels = proposal("aabad")
  expect apply_all(repairs, edit labels, names("n")).outcomes == [:made, :made, :skipped]
  expect labels == proposal("aanad")
}

// The model doesn't ask which gained items are judged. It makes the repair, and counts every pair.
test "a repair that has lost nothing is made, unless that would break its promise" (seed: u32) {
  var rng = random.new(seed)
  (labels, new_label) = (random_labels(edit rng, 1 + rng.below(10)), Int('n'))
  loses_last_record = each(false, true)
  for repair in graded(labels).repairs(9) {
    var later = drifted(labels, edit rng)
    if loses_last_record {
      later.proposed.truncate(later.proposed.size - 1)
      later.trusted.truncate(later.trusted.size - 1)
    }

    var alone = copy later.proposed, listed = copy later.proposed
    outcomes = apply_all([repair], edit listed, [new_label]).outcomes
    if later.repaired(repair, labels, new_label) is some(after)
        and after.pairs() == later.pairs().plus(repair.change) {
      repair.apply(edit alone, new_label)
      expect repair.fits(later.proposed) and outcomes == [:made] and alone == after.proposed
    } else {
      expect repair.apply(edit alone, new_label) fails :groups_changed
      expect not repair.fits(later.proposed) and outcomes == [:skipped] and alone == later.proposed
    }

    expect listed == alone
  }
}

test "a repair is refused once a record has been deleted" {
  merge = only_repair("abcd", "wxxy")
  expect sides(merge) == ([1], [2]) and is_refused(merge, "bcd")
  var labels = proposal("bcd")
  expect apply_all([merge], edit labels, names("n"))
    == Applied { outcomes: [:skipped], change: PairCounts {} }
  expect gives(merge, "abcde", "abbde") and gives(merge, "-bcd", "-bbd")
}

test "a repair is refused even if the deleted record wasn't judged" {
  merge = only_repair("abcd", "?xx?")
  expect sides(merge) == ([1], [2]) and is_refused(merge, each("bcd", "abc"))
}

test "a split that's skipped for a deleted record needs no new label" {
  split = only_repair("aaab", "xxy?")
  var labels = proposal("aaa")
  expect sides(split) == ([0, 1], [2]) and is_refused(split, "aaa")
  expect apply_all([split], edit labels, []).outcomes == [:skipped] and labels == proposal("aaa")
}

test "each repair in a list goes by the number of items that it was suggested for" {
  repairs = [only_repair("aabc", "xxx?"), only_repair("aab", "xxx")]
  expect repairs.all(merge => sides(merge) == ([0, 1], [2]))
  var labels = proposal("aab")
  applied = apply_all(repairs, edit labels, names("n"))
  expect applied.outcomes == [:skipped, :made] and labels == proposal("aaa")
  expect applied.change == PairCounts { correct: 2, missed: -2 }
}
