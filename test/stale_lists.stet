// Any 45,000 repairs from one comparison of a million items have to be applied quickly, however the
// labels have changed since. This draws changes to groups of several shapes, and times each list.
import random
import regroup { Repair, Verdict, compare }
import ./timing { timed }

const size = 1_000_000
const list_size = 45_000
const draws_per_shape = 30

// This leaves room for a slow machine. A list that rereads its large groups takes several times it.
const time_limit = 2s

// Some groups of one size, which come one after another. Each is labeled by its first item.
data Tier { start: Int, groups: Int, group_size: Int }

fn Tier.end(self) -> Int { @start + @groups * @group_size }

// The items after the two tiers are in two lumps, of which only the first is judged.
const unjudged_lump = 750_000

// The tiers' items all belong together, but for a few in each large group that call for a split.
data Shape { large: Tier, small: Tier }

fn Shape.of(large_groups: Int, large_size: Int, small_size: Int) -> Shape {
  large = Tier { start: 0, groups: large_groups, group_size: large_size }
  small = Tier { start: large.end(), groups: list_size / large_groups, group_size: small_size }
  Shape { large, small }
}

fn Shape.judged_lump(self) -> Int { @small.end() }

fn Shape.label_of(self, item: Int) -> Int {
  for tier in [@large, @small] {
    if item < tier.end() { return item - (item - tier.start) % tier.group_size }
  }

  if item < unjudged_lump { @judged_lump() } else { unjudged_lump }
}

fn Shape.verdict_on(self, item: Int) -> Verdict<Int> {
  if item >= unjudged_lump { return :unjudged }
  if item < @large.end() and item % 1000 == 500 { return :alone }
  :group(Int(item >= @judged_lump()))
}

type Leavers = first | last | half | whole
type Destination = judged_lump | unjudged_lump | unassigned | next_group | first_group

// What happens to each group in a tier.
type Drift = loses(Leavers, Destination) | gains_judged_item | gains_unjudged_items

fn Drift.drawn(edit rng: random.Rng) -> Drift {
  match rng.below(6) {
    0 => :gains_judged_item
    1 => :gains_unjudged_items
    else => :loses(Leavers.all[rng.below(4)], Destination.all[rng.below(5)])
  }
}

fn Drift.apply(self, shape: Shape, tier: Tier, edit labels: [Int?], edit rng: random.Rng) {
  for group in 0..tier.groups {
    first = tier.start + group * tier.group_size
    end = first + tier.group_size
    match self {
      :gains_judged_item => labels[unjudged_lump - 1 - group] = labels[first]
      :gains_unjudged_items => {
        share = (size - unjudged_lump) / tier.groups
        for at in 0..share { labels[unjudged_lump + group * share + at] = labels[first] }
      }
      :loses(leavers, destination) => {
        label: Int? = match destination {
          :judged_lump => shape.judged_lump()
          :unjudged_lump => unjudged_lump
          :unassigned => none
          :next_group => end
          :first_group => 0
        }

        match leavers {
          :first => labels[first] = label
          :last => labels[end - 1] = label
          :half => for item in first..end {
            if rng.chance(0.5) { labels[item] = label }
          }
          :whole => for item in first..end { labels[item] = label }
        }
      }
    }
  }
}

fn try_drifts(shape: Shape, edit rng: random.Rng) {
  proposed = List.filled_by(size, item => some(shape.label_of(item)))
  comparison = compare(proposed, List.filled_by(size, item => shape.verdict_on(item)))

  // The repairs from two calls are equal, but don't share their lists of items.
  (ranked, again) = (comparison.repairs(list_size), comparison.repairs(list_size))
  if ranked.size != list_size { panic("there are too few repairs") }
  both = ranked + again
  mixed = List.filled_by(list_size, _ => both[rng.below(both.size)])

  new_labels = List.filled_by(list_size, at => size + at)
  for _ in 0..draws_per_shape {
    var labels = copy proposed, story = "{shape}"
    for _ in 0..=rng.below(3) {
      (tier, drift) = ([shape.large, shape.small][rng.below(2)], Drift.drawn(edit rng))
      drift.apply(shape, tier, edit labels, edit rng)
      story.add(", where {tier} {drift}")
    }

    repairs = if rng.chance(0.5) { ranked } else { mixed }
    timed(repairs, labels, new_labels).check_time(story, time_limit)
  }
}

fn main() {
  var rng = random.new(1)
  try_drifts(Shape.of(1, 200_000, 2), edit rng)
  try_drifts(Shape.of(1, 200_000, 6), edit rng)
  try_drifts(Shape.of(1, 600_000, 1), edit rng)
  try_drifts(Shape.of(4, 100_000, 10), edit rng)
  try_drifts(Shape.of(300, 1500, 100), edit rng)
}
