// Why a call is refused, what it then says, and which mistakes panic.
import regroup { ListRefused, RepairRefused, apply_all }
import sim
import tasks { StopReport }
import ./helpers { names, only_repair, proposal, sides, spelled }

test "a label is in use even if only an unjudged item or a new record has it" {
  split = only_repair("aaab", "xxy?")
  expect split.kind == :split and sides(split) == ([0, 1], [2])

  (before, new_label) = each((proposal("aaab"), Int('b')), (proposal("aaabn"), Int('n')))
  var labels = copy before
  expect split.apply(edit labels, new_label) fails :label_in_use
  expect labels == before
  expect apply_all([split], edit labels, [new_label]) fails :label_in_use
  expect labels == before
}

test "a repair that doesn't fit is refused for that, even if its new label is in use too" {
  split = only_repair("aaab", "xxy?")
  var labels = proposal("abab")
  expect split.apply(edit labels, Int('b')) fails :groups_changed
  expect labels == proposal("abab")
  expect apply_all([split], edit labels, names("b")).outcomes == [:skipped]
  expect labels == proposal("abab")
}

test "each refusal says why" {
  expect "{RepairRefused.groups_changed}"
    == "the repair's groups have changed since it was suggested"
  expect "{RepairRefused.label_in_use}" == "the repair's new label is already in use"
  expect "{ListRefused.out_of_labels}" == "a repair needs a new label, and there are none left"
  expect "{ListRefused.label_in_use}"
    == "a repair needs a new label, and the next one is already in use"
}

test "a negative limit panics" {
  sim.allow_panics(1)
  expect tasks.isolated(() => spelled("aab", "xxx").repairs(-1).size) fails StopReport {
    reason: :panic,
    ..,
  }
}

test "the score of an item that's out of range panics" {
  sim.allow_panics(1)
  item = each(3, -1)
  expect tasks.isolated(() => spelled("aab", "xxx").item_score(item)) fails StopReport {
    reason: :panic,
    ..,
  }
}
