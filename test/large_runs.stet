// Compares two runs of a million items, in the shapes that have the most changed pairs, list the
// most groups, or would be slowest for a plain search for examples.
import random
import regroup { PairChanges, Tuning, Verdict, compare, compare_runs }

const size = 1_000_000

fn tuned(
  shape: Str,
  before_of: fn(Int) -> Int,
  after_of: fn(Int) -> Int,
  trusted_of: fn(Int) -> Int,
) -> Tuning {
  before = List.filled_by(size, item => some(before_of(item)))
  after = List.filled_by(size, item => some("cluster {after_of(item)}"))
  trusted = List.filled_by(size, item => Verdict.group("person {trusted_of(item)}"))

  start = Clock.monotonic()
  tuning = compare_runs(before, after, trusted)
  Console.print("{shape}: {tuning.groups.size} groups in {(Clock.monotonic() - start).ms()} ms")

  if tuning.gain()
      != compare(before, trusted).pairs().errors() - compare(after, trusted).pairs().errors() {
    panic("the gain isn't the drop in errors")
  }

  for group in tuning.groups {
    if (group.examples.cleared is none) != (group.changes.cleared == 0)
        or (group.examples.introduced is none) != (group.changes.introduced == 0) {
      panic("the examples don't match the counts")
    }
  }

  tuning
}

fn check_lumped_pairs() {
  tuning = tuned("right pairs, then all lumped", item => item / 2, _ => 0, item => item / 2)
  is_right = tuning.changes == PairChanges { introduced: 499_999_000_000 }
    and tuning.groups.size == 500_000
    and tuning.broken == 500_000
    and tuning.groups.all(group => group.gain() == -1_999_996)
    and tuning.groups[0].items == [0, 1]
    and tuning.conclusion is :worse
  if not is_right { panic("lumping the pairs was misjudged") }
}

fn main() {
  check_lumped_pairs()
  var rng = random.new(1)
  draws = List.filled_by(2 * size, _ => rng.below(size / 2))
  half = size / 2
  _ = tuned("all lumped, then all apart", _ => 0, item => item, item => item)
  _ = tuned("one trusted group, shuffled", item => draws[item], item => draws[size + item], _ => 0)
  _ = tuned("all alone, shuffled", item => draws[item], item => draws[size + item], item => item)
  _ = tuned("the last item leaves a lump", _ => 0, item => Int(item == size - 1), item => item)
  _ = tuned("rows, then columns", item => item / 1000, item => item % 1000, item => draws[item])
  _ = tuned("half of a lump scatters", _ => 0, item => max(item, half), item => min(item, half))
}
