// Why the changes account for the two runs' pair counts. It's all proofs.
import ./changes { ChangeKind, is_changed, pairs_changed }
import ./labels { Verdict, together }
import ./pairs { is_judged_as, pairs_of_kind, pairs_where }

// The correct or the wrong pairs rise by those that were joined, less those that were parted.
pub proof fn rise_is_joined_less_parted<B: Equal, A: Equal, T: Equal>(
  before: [B?],
  after: [A?],
  trusted: [Verdict<T>],
  is_match: Bool,
  joined: ChangeKind,
  parted: ChangeKind,
) {
  require before.size == trusted.size, after.size == trusted.size
  require if is_match {
    joined is :found and parted is :lost
  } else {
    joined is :introduced and parted is :cleared
  }

  claim pairs_of_kind(after, trusted, true, is_match)
      - pairs_of_kind(before, trusted, true, is_match)
    == pairs_changed(before, after, trusted, joined) - pairs_changed(before, after, trusted, parted)

  pairs_differ_alike(
    trusted.size,
    (a, b) => together(after, a, b) == true and is_judged_as(trusted, a, b, is_match),
    (a, b) => together(before, a, b) == true and is_judged_as(trusted, a, b, is_match),
    (a, b) => is_changed(before, after, trusted, joined, a, b),
    (a, b) => is_changed(before, after, trusted, parted, a, b),
  )
}

proof fn pairs_differ_alike(
  size: Int,
  f: fn(Int, Int) -> Bool,
  g: fn(Int, Int) -> Bool,
  plus: fn(Int, Int) -> Bool,
  minus: fn(Int, Int) -> Bool,
) {
  require every b in 0..size {
    every a in 0..b {
      Int(f(a, b)) - Int(g(a, b)) == Int(plus(a, b)) - Int(minus(a, b))
    }
  }

  claim pairs_where(size, f) - pairs_where(size, g)
    == pairs_where(size, plus) - pairs_where(size, minus)

  if size > 0 { pairs_differ_alike(size - 1, f, g, plus, minus) }
}
