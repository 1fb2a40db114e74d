// The four kinds of item pair, and the scores that follow from them.
import ../labels { Verdict, belong_together, is_judged, together }
import ../lemmas/counting { pairs_where }
import ./ratios { ratio }

// How many pairs of judged items there are of each kind.
pub data PairCounts {
  correct: Int = 0,  // Together in both groupings (true positives).
  wrong: Int = 0,    // Together only in the proposed one (false positives).
  missed: Int = 0,   // Together only in the trusted one (false negatives).
  apart: Int = 0,    // Together in neither (true negatives).
}

pub fn PairCounts.total(self) -> Int { @correct + @wrong + @missed + @apart }

// The number of pairs that the proposal gets wrong, in either way.
pub fn PairCounts.errors(self) -> Int { @wrong + @missed }

// The counts after a repair's `change`, for seeing its scores without applying it.
pub fn PairCounts.plus(self, change: PairCounts) -> PairCounts {
  PairCounts {
    correct: @correct + change.correct,
    wrong: @wrong + change.wrong,
    missed: @missed + change.missed,
    apart: @apart + change.apart,
  }
}

// The share of the proposed matches that are right, or none if there are none.
pub fn PairCounts.precision(self) -> F64? { ratio(F64(@correct), F64(@correct + @wrong)) }

// The share of the trusted matches that were found, or none if there are none.
pub fn PairCounts.recall(self) -> F64? { ratio(F64(@correct), F64(@correct + @missed)) }

// The harmonic mean of precision and recall. It's none only if neither side has a match.
pub fn PairCounts.f1(self) -> F64? {
  ratio(2.0 * F64(@correct), 2.0 * F64(@correct) + F64(@errors()))
}

// The share of all pairs on which the two sides agree, or none if there are no pairs.
pub fn PairCounts.rand_index(self) -> F64? { ratio(F64(@correct + @apart), F64(@total())) }

// Agreement corrected for chance (Hubert and Arabie). It's 1 for equal groupings, and averages 0
// if the items are shuffled among groups of the same sizes. It's none if every such shuffle would
// agree: both sides have one group, or both leave every item alone.
pub fn PairCounts.adjusted_rand_index(self) -> F64? {
  // These products pass 64 bits at about 100,000 items, and floats would lose their difference.
  (correct, wrong, missed, apart) = (i128(@correct), i128(@wrong), i128(@missed), i128(@apart))
  above_chance = 2 * (correct * apart - wrong * missed)
  most_possible = (correct + wrong) * (wrong + apart) + (correct + missed) * (missed + apart)
  ratio(F64(above_chance), F64(most_possible))
}

pub spec fn PairCounts.add_up_to_pairs_among(self, items: Int) -> Bool {
  2 * (@correct + @wrong + @missed + @apart) == items * (items - 1)
}

// What the counts mean: they're what you'd get by looking at the labels of every pair of items.
pub spec fn are_pair_counts<P: Equal, T: Equal>(
  counts: PairCounts,
  proposed: [P?],
  trusted: [Verdict<T>],
) -> Bool {
  counts.correct == pairs_of_kind(proposed, trusted, true, true)
    and counts.wrong == pairs_of_kind(proposed, trusted, true, false)
    and counts.missed == pairs_of_kind(proposed, trusted, false, true)
    and counts.apart == pairs_of_kind(proposed, trusted, false, false)
}

pub spec fn pairs_of_kind<P: Equal, T: Equal>(
  proposed: [P?],
  trusted: [Verdict<T>],
  in_proposed: Bool,
  in_trusted: Bool,
) -> Int {
  pairs_where(
    proposed.size,
    (a, b) => together(proposed, a, b) == in_proposed and is_judged_as(trusted, a, b, in_trusted),
  )
}

pub spec fn is_judged_as<T: Equal>(trusted: [Verdict<T>], a: Int, b: Int, is_match: Bool) -> Bool {
  is_judged(trusted, a) and is_judged(trusted, b) and belong_together(trusted, a, b) == is_match
}

pub proof fn no_pair_is_of_kind<P: Equal, T: Equal>(
  proposed: [P?],
  trusted: [Verdict<T>],
  in_proposed: Bool,
  in_trusted: Bool,
) {
  require every b in 0..proposed.size {
    every a in 0..b {
      together(proposed, a, b) != in_proposed or not is_judged_as(trusted, a, b, in_trusted)
    }
  }

  claim pairs_of_kind(proposed, trusted, in_proposed, in_trusted) == 0
}
