test "a group is known by its first item" {
  labels: List<Text?> = ["b", "a", "b", "", "a", ""]
  expect leaders(labels) == [0, 1, 0, 3, 1, 3]
}

test "each unassigned item leads a group of its own" {
  labels: List<Int?> = [none, 0, none, 0]
  expect leaders(labels) == [0, 1, 2, 1]
}

test "an item that's alone leads itself, and an unjudged one has no leader" {
  trusted: List<Verdict<Text>> = [:unjudged, :group("x"), :alone, :alone, :group("x"), :unjudged]
  expect trusted_leaders(trusted) == [none, 1, 2, 3, 1, none]
}
