// Mutual information, corrected for what groups of the same sizes would share by chance.
import math
import ./information { Information }
import ./ratios { ratio }

// An overlap that's this unlikely, next to the likeliest one, is lost in an F64's rounding.
const negligible = 1e-30

// The usual formula is (MI - E[MI]) / (mean entropy - E[MI]), by Vinh, Epps and Bailey. This one is
// equal to it, and doesn't subtract numbers that are nearly the same when most items are alone.
pub fn adjusted_mutual_information(
  information: Information,
  proposed_sizes: [Int],
  trusted_sizes: [Int],
) -> F64? {
  expected = expected_variation(proposed_sizes, trusted_sizes)
  ratio_to_chance = try ratio(information.variation(), expected)
  1.0 - ratio_to_chance
}

// The mean variation of information over all shuffles of the items. Groups of one size add the same
// amount, and n items have fewer than sqrt(2n) different sizes, so there are under 2n terms.
fn expected_variation(proposed_sizes: [Int], trusted_sizes: [Int]) -> F64 {
  items = proposed_sizes.sum()
  trusted_groups = groups_by_size(trusted_sizes)
  var total = math.ExactSum.new()
  for proposed, proposed_count in groups_by_size(proposed_sizes) {
    for trusted, trusted_count in trusted_groups {
      draw = Draw { items: F64(items), proposed: F64(proposed), trusted: F64(trusted) }
      variation = draw.expected_variation(F64(likeliest_overlap(items, proposed, trusted)))
      total.add(F64(proposed_count) * F64(trusted_count) * variation)
    }
  }

  total.value()
}

fn groups_by_size(sizes: [Int]) -> Map<Int, Int> {
  var counts = Map<Int, Int>()
  for size in sizes { counts.increment(size) }
  counts
}

fn likeliest_overlap(items: Int, proposed: Int, trusted: Int) -> Int {
  require 0 < proposed <= items, 0 < trusted <= items

  // It's an overlap that the two groups could have. A walk from any other may never end.
  claim max(0, proposed + trusted - items) <= result <= min(proposed, trusted)

  (proposed + 1).mul_div(trusted + 1, items + 2, :floor) else panic("it's at most a group's size")
}

// The sizes of two groups that are drawn at random from the items. Their overlap is hypergeometric.
type Draw { items: F64, proposed: F64, trusted: F64 }

// Walks both ways from the likeliest overlap, and gets each weight from its neighbor's, so no
// factorial is needed. The weight is 0 just past the possible overlaps, which ends each walk.
fn Draw.expected_variation(self, likeliest: F64) -> F64 {
  var weights = 1.0, total = @variation(likeliest)
  for step in [1.0, -1.0] {
    var overlap = likeliest, weight = 1.0
    loop {
      weight *= if step > 0.0 { @odds_of_one_more(overlap) } else { @odds_of_one_fewer(overlap) }
      if weight < negligible { break }
      overlap += step
      weights += weight
      total += weight * @variation(overlap)
    }
  }

  total / weights
}

fn Draw.odds_of_one_more(self, overlap: F64) -> F64 {
  (@proposed - overlap) * (@trusted - overlap) / ((overlap + 1.0) * (@in_neither(overlap) + 1.0))
}

fn Draw.odds_of_one_fewer(self, overlap: F64) -> F64 {
  overlap * @in_neither(overlap) / ((@proposed - overlap + 1.0) * (@trusted - overlap + 1.0))
}

fn Draw.in_neither(self, overlap: F64) -> F64 { @items - @proposed - @trusted + overlap }

// What an overlap of this size adds to the variation of information.
fn Draw.variation(self, overlap: F64) -> F64 {
  if overlap == 0.0 { return 0.0 }
  overlap / @items * (@proposed * @trusted / (overlap * overlap)).ln()
}
