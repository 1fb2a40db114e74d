// What knowing an item's group on one side says about its group on the other.
import math
import ./overlaps { Sizes }
import ./ratios { ratio }

// Every amount is in nats for each judged item.
pub data Information {
  mutual: F64,  // What either side says about the other.
  // The doubt about an item's trusted group that's left once its proposed one is known.
  mixing: F64,
  scattering: F64,  // The doubt about its proposed group that's left once its trusted one is known.
}

pub fn information_in(cells: [Sizes], items: Int) -> Information {
  // Each amount has a sum of its own. As a difference of entropies, it wouldn't come to exactly 0
  // where it should.
  var mutual = math.ExactSum.new(), mixing = math.ExactSum.new(), scattering = math.ExactSum.new()
  judged = F64(items)
  for cell in cells {
    (overlap, proposed, trusted) = (F64(cell.overlap), F64(cell.proposed), F64(cell.trusted))
    weight = overlap / judged
    mutual.add(weight * (judged * overlap / (proposed * trusted)).ln())
    mixing.add(weight * (proposed / overlap).ln())
    scattering.add(weight * (trusted / overlap).ln())
  }

  // Only `mutual` has terms of both signs, whose rounding could leave it just under 0.
  Information {
    mutual: max(mutual.value(), 0.0),
    mixing: mixing.value(),
    scattering: scattering.value(),
  }
}

pub fn Information.proposed_entropy(self) -> F64 { @mutual + @scattering }
pub fn Information.trusted_entropy(self) -> F64 { @mutual + @mixing }

// It's 1 if no proposed group mixes trusted ones, and none if there aren't two trusted groups.
pub fn Information.homogeneity(self) -> F64? { ratio(@mutual, @trusted_entropy()) }

// It's 1 if no trusted group is scattered, and none if there aren't two proposed groups.
pub fn Information.completeness(self) -> F64? { ratio(@mutual, @proposed_entropy()) }

// The harmonic mean of homogeneity and completeness, also known as normalized mutual information.
// It's none if neither side has two groups.
pub fn Information.v_measure(self) -> F64? {
  ratio(2.0 * @mutual, @proposed_entropy() + @trusted_entropy())
}

// The variation of information (Meila), a distance that's 0 only between equal groupings.
pub fn Information.variation(self) -> F64 { @mixing + @scattering }
