// Whether a repair fits when its turn comes, whatever the list learned from those before it.
import regroup { apply_all }
import ./helpers { names, only_repair, proposal, spelled }

test "each repair in a list goes by its own trusted set" {
  repairs = [only_repair("aabc", "xxxy"), only_repair("aabc", "xxx?")]
  var labels = proposal("aabb")
  expect apply_all(repairs, edit labels, []).outcomes == [:skipped, :made]
  expect labels == proposal("aaaa")
}

test "a repair that was skipped is made once its groups are back" {
  (merge, split) = (spelled("aab", "xxx").repairs(1), spelled("aaa", "xxy").repairs(1))
  var labels = proposal("aab")
  applied = apply_all(split + merge + merge + split + merge, edit labels, names("n"))
  expect applied.outcomes == [:skipped, :made, :skipped, :made, :made] and labels == proposal("aaa")
}

test "a group that was just repaired is looked at again for another trusted set" {
  repairs = [
    only_repair("aabcd", "xxx??"),
    only_repair("aaacd", "xxy??"),
    only_repair("aabcd", "xx?yx"),
  ]
  var labels = proposal("aabad")
  expect apply_all(repairs, edit labels, names("n")).outcomes == [:made, :made, :skipped]
  expect labels == proposal("aanad")
}

test "a group that was just repaired isn't taken for another of the same size" {
  repairs = spelled("aaab", "xxyz").repairs(1) + spelled("acab", "xyxx").repairs(1)
  var labels = proposal("aaab")
  expect apply_all(repairs, edit labels, names("n")).outcomes == [:made, :skipped]
  expect labels == proposal("aanb")
}

test "a label that's used again isn't taken for the group that had it before" {
  repairs = spelled("aaabbbc", "???xxy?").repairs(1)
    + spelled("aaabbnc", "xxxxx??").repairs(1)
    + spelled("aaaaanc", "xxyyx??").repairs(1)
    + spelled("aaabbnc", "???xx?x").repairs(1)
  var labels = proposal("aaabbbc")
  expect apply_all(repairs, edit labels, names("nb")).outcomes == [:made, :made, :made, :skipped]
  expect labels == proposal("aabbanc")
}
