// Why the changes account for the two runs' pair counts. It's all proofs.
import ../../labels { Verdict, together }
import ../../lemmas/counting { pairs_differ_alike }
import ../../scores/pairs { is_judged_as, pairs_of_kind }
import ../changes { ChangeKind, is_changed, pairs_changed }

// Each pair count rises by the pairs that changed to its kind, less those that changed from it.
pub proof fn rise_is_gained_less_dropped<B: Equal, A: Equal, T: Equal>(
  before: [B?],
  after: [A?],
  trusted: [Verdict<T>],
  in_proposed: Bool,
  is_match: Bool,
  gained: ChangeKind,
  dropped: ChangeKind,
) {
  require before.size == trusted.size, after.size == trusted.size
  require match (in_proposed, is_match) {
    (true, true) => gained is :found and dropped is :lost
    (true, false) => gained is :introduced and dropped is :cleared
    (false, true) => gained is :lost and dropped is :found
    (false, false) => gained is :cleared and dropped is :introduced
  }

  claim pairs_of_kind(after, trusted, in_proposed, is_match)
      - pairs_of_kind(before, trusted, in_proposed, is_match)
    == pairs_changed(before, after, trusted, gained)
      - pairs_changed(before, after, trusted, dropped)

  pairs_differ_alike(
    trusted.size,
    (a, b) => together(after, a, b) == in_proposed and is_judged_as(trusted, a, b, is_match),
    (a, b) => together(before, a, b) == in_proposed and is_judged_as(trusted, a, b, is_match),
    (a, b) => is_changed(before, after, trusted, gained, a, b),
    (a, b) => is_changed(before, after, trusted, dropped, a, b),
  )
}
