// What joining two groups does to the pair counts. A split is a join run backward, so this covers
// both kinds of repair. It's all proofs, and none of it is compiled.
import ../../labels { Verdict, are_sides, is_judged, together }
import ../../lemmas/counting { count_across, crosses, pairs_across, pairs_add }
import ../../scores/pairs { is_judged_as, pairs_of_kind }

// Whether `coarse` is `fine` with the groups `left` and `right` joined, and nothing else changed,
// as far as the judged items go.
pub spec fn joins<Label: Equal, T>(
  fine: [Label?],
  coarse: [Label?],
  left: [Int],
  right: [Int],
  trusted: [Verdict<T>],
) -> Bool {
  fine.size == coarse.size and are_sides(left, right, fine.size) and every b in 0..fine.size {
    every a in 0..b {
      if crosses(left, right, a, b) {
        together(coarse, a, b) and not together(fine, a, b)
      } else if is_judged(trusted, a) and is_judged(trusted, b) {
        together(coarse, a, b) == together(fine, a, b)
      }
    }
  }
}

// The pairs across a join are together on one side of it, and apart on the other. `more` is the
// side on which they can be of this kind, and it has just those more of the kind.
pub proof fn join_moves_pairs<P: Equal, T: Equal>(
  more: [P?],
  fewer: [P?],
  left: [Int],
  right: [Int],
  trusted: [Verdict<T>],
  in_proposed: Bool,
  is_match: Bool,
) {
  require if in_proposed {
    joins(fewer, more, left, right, trusted)
  } else {
    joins(more, fewer, left, right, trusted)
  }

  claim pairs_of_kind(more, trusted, in_proposed, is_match)
    == pairs_of_kind(fewer, trusted, in_proposed, is_match)
      + pairs_across(left, right, (a, b) => is_judged_as(trusted, a, b, is_match))

  prove more.size == fewer.size

  count_across(more.size, left, right, (a, b) => is_judged_as(trusted, a, b, is_match))
  pairs_add(
    more.size,
    (a, b) => together(more, a, b) == in_proposed and is_judged_as(trusted, a, b, is_match),
    (a, b) => together(fewer, a, b) == in_proposed and is_judged_as(trusted, a, b, is_match),
    (a, b) => crosses(left, right, a, b) and is_judged_as(trusted, a, b, is_match),
  )
}
