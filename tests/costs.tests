// What a call costs has to follow its input, though each repair names whole groups, and a tuning
// can change every pair.
import random
import regroup { Repair, apply_all }
import tasks { Limits }
import ./helpers { graded, tuned }
import ./model { Labels }
import ./tuning_model { Trial }

test "a large group's merges with many strays fit in little memory" {
  labels = Labels.numbered(50_000, item => min(item, 1000), _ => 0)
  sizes = tasks.isolated(limits: Limits { memory: 32 << 20 }, () => {
    graded(labels).repairs(1000).map(repair => (repair.staying.size, repair.moving.size))
  })

  expect sizes.size == 1000 and sizes.all(size => size == (49_000, 1))
}

type Few = Int where 1 <= it <= 4
type Percent = Int where 0 <= it <= 100

// A few large groups have shed some of their items, which are left in small pieces.
data Shape { large_groups: Few, piece_size: Few, shed: Percent, unjudged: Percent, seed: u32 }

fn Shape.labels(self, size: Int) -> Labels {
  var rng = random.new(@seed), labels = Labels.of([])
  for item in 0..size {
    piece = item / @piece_size
    group = piece % @large_groups
    labels.proposed.push(if piece % 100 < @shed { @large_groups + piece } else { group })
    labels.trusted.push(if rng.below(100) < @unjudged { :unjudged } else { :group(group) })
  }

  labels
}

test "memory follows the items plus the limit, whatever the groups' sizes" (shape: Shape) {
  (size, limit) = (4000, 400)
  labels = shape.labels(size)
  listed = tasks.isolated(limits: Limits { memory: 1000 * (size + limit) }, () => {
    graded(labels).repairs(limit).size
  })

  expect listed <= limit
}

// Going through the large group for each repair, even with no copy of it, takes 900 million steps.
test "a large group isn't counted again for each of its merges" {
  labels = Labels.numbered(100_000, item => min(item, 10_000), _ => 0)
  gains = tasks.isolated(limits: Limits { cpu: :total(5s), memory: 128 << 20 }, () => {
    graded(labels).repairs(10_000).map(repair => repair.gain())
  })

  expect gains.size == 10_000 and gains.all(gain => gain == 90_000)
}

fn count_made_quickly(repairs: [Repair], labels: [Int?]) -> Int {
  applied = tasks.isolated(limits: Limits { cpu: :total(2s), memory: 32 << 20 }, () => {
    var proposed = copy labels
    apply_all(repairs, edit proposed, [])
  })

  expect applied.outcomes.size == repairs.size
  applied.outcomes.count(outcome => outcome is :made)
}

// Swapping two labels leaves every group's size as it was, and only a group's last item gives it
// away. Going through the large group for each merge would take 1.8 billion steps.
test "a large group that has changed isn't read again for each of its merges" {
  var labels = Labels.numbered(110_000, item => min(item, 20_000), _ => 0)
  merges = graded(labels).repairs(20_000)
  labels.proposed.swap(0, 109_999)
  expect merges.size == 20_000 and count_made_quickly(merges, labels.proposed) == 0
}

// One side of each merge is still whole, and the other differs at a place of its own.
test "stale merges of large groups are skipped quickly, though they take turns" {
  var labels = Labels.numbered(120_000, item => item % 2, _ => 0)
  labels.proposed += [none, none, none]
  labels.trusted += [:alone, :alone, :alone]
  changed = each(0, 1)
  stale = [1, 2, 3].flat_map(swaps => {
    var earlier = copy labels
    for at in 0..swaps { earlier.proposed.swap(1000 + 2 * at + changed, 120_000 + at) }
    graded(earlier).repairs(1)
  })

  merges = List.filled_by(20_000, at => stale[at % 3])
  expect merges.size == 20_000 and count_made_quickly(merges, labels.proposed) == 0
}

// The first merge gives the large group a judged item, which comes after all of its own.
test "a large group that has gained a judged item isn't read again for each of its merges" {
  labels = Labels.numbered(110_000, item => min(item, 20_000), _ => 0)
  expect count_made_quickly(graded(labels).repairs(20_000), labels.proposed) == 1
}

// Item 0 is listed as moving into each pair. Then its group gains 200,000 records, and each pair
// loses an item to the next.
test "a side that has grown large isn't read for each merge whose other side has changed" {
  var labels = Labels.numbered(121, item => (item + 1) / 2, _ => 0)
  merges = graded(labels).repairs(9999).filter(merge => merge.moving.value == [0])
  labels.proposed = List.filled_by(200_121, item => if 0 < item <= 120 { item / 2 + 1 } else { 0 })
  expect count_made_quickly(List.filled_by(60_000, at => merges[at % 60]), labels.proposed) == 0
}

// Searching the large group for each item's example would take 5 billion steps.
test "a large group isn't read again for each trusted group that a tuning touched" {
  size = 100_000
  whole = Labels.numbered(size, _ => 0, item => item)
  cut = Labels.numbered(size, item => Int(item == size - 1), item => item)
  trial = if each(true, false) {
    Trial { before: whole, after: cut }
  } else {
    Trial { before: cut, after: whole }
  }

  listed = tasks.isolated(limits: Limits { cpu: :total(5s), memory: 1000 * size }, () => {
    tuned(trial).groups.size
  })

  expect listed == size
}
