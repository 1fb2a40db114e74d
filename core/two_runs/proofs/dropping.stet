// Why dropping the unjudged items leaves a tuning's counts and figures as they were, though its
// groups get other leaders. It's all proofs.
import ../../labels { Verdict, is_judged, is_rising, leader_at, leaders_say }
import ../../lemmas/among_judged {
  is_selection, judged_items, pairs_among_judged, sum_among_judged,
}
import ../changes { ChangeKind, Runs, have_same_leader }
import ./around { count_around, group_begins_with_leader, leads_exact_group, touches }
import ./figures { Figure, figure_in, term_at }

// Whether `kept_runs` groups its items as `runs` does those at `kept`, which are all its judged
// ones.
pub spec fn is_judged_selection(kept_runs: Runs, runs: Runs, kept: [Int]) -> Bool {
  kept_runs.trusted.size == kept.size
    and is_rising(kept)
    and (every item: Int {
      kept.has(item) == (leader_at(runs.trusted, item) is not none)
    })
    and every i, a in kept {
      every j, b in kept {
        have_same_leader(kept_runs.before, i, j) == have_same_leader(runs.before, a, b)
          and have_same_leader(kept_runs.after, i, j) == have_same_leader(runs.after, a, b)
          and leaders_say(kept_runs.trusted, i, j, true) == leaders_say(runs.trusted, a, b, true)
          and leaders_say(kept_runs.trusted, i, j, false) == leaders_say(runs.trusted, a, b, false)
      }
    }
}

pub proof fn kept_labels_give_judged_selection<B: Equal, A: Equal, T: Equal>(
  runs: Runs,
  before: [B?],
  after: [A?],
  trusted: [Verdict<T>],
  kept_runs: Runs,
  kept_before: [B?],
  kept_after: [A?],
  kept_trusted: [Verdict<T>],
) {
  spec kept = judged_items(trusted, trusted.size)

  require runs.stand_for(before, after, trusted),
    kept_runs.stand_for(kept_before, kept_after, kept_trusted)
  require is_selection(kept_before, before, kept), is_selection(kept_after, after, kept)
  require is_selection(kept_trusted, trusted, kept)

  claim is_judged_selection(kept_runs, runs, kept)

  prove every item: Int {
    kept.has(item) == (leader_at(runs.trusted, item) is not none)
  }
}

pub proof fn totals_are_kept<T>(runs: Runs, kept_runs: Runs, trusted: [Verdict<T>]) {
  spec kept = judged_items(trusted, trusted.size)

  require trusted.size == runs.trusted.size, is_judged_selection(kept_runs, runs, kept)

  claim every kind: ChangeKind { runs.total(kind) == kept_runs.total(kind) } by {
    pairs_among_judged(
      trusted,
      trusted.size,
      (a, b) => runs.is_change(kind, a, b),
      (a, b) => kept_runs.is_change(kind, a, b),
    )
  }
}

pub proof fn figure_is_kept<T>(runs: Runs, kept_runs: Runs, trusted: [Verdict<T>], figure: Figure) {
  spec kept = judged_items(trusted, trusted.size)

  require trusted.size == runs.trusted.size, is_judged_selection(kept_runs, runs, kept)

  claim figure_in(runs, figure) == figure_in(kept_runs, figure)

  prove every item in 0..trusted.size {
    if not is_judged(trusted, item) { term_at(runs, figure, item) == 0 }
  } by {
    prove not kept.has(item)
    group_begins_with_leader(runs, item)
  }

  prove every at, item in kept {
    term_at(kept_runs, figure, at) == term_at(runs, figure, item)
  } by {
    group_is_kept(runs, kept_runs, trusted, at, item)
  }

  sum_among_judged(
    trusted,
    trusted.size,
    leader => term_at(runs, figure, leader),
    leader => term_at(kept_runs, figure, leader),
  )
}

proof fn group_is_kept<T>(
  runs: Runs,
  kept_runs: Runs,
  trusted: [Verdict<T>],
  at: Int,
  leader: Int,
) {
  spec kept = judged_items(trusted, trusted.size)

  require trusted.size == runs.trusted.size, is_judged_selection(kept_runs, runs, kept)
  require 0 <= at < kept.size, kept[at] == leader

  claim every kind: ChangeKind {
    count_around(runs, kind, leader) == count_around(kept_runs, kind, at)
  } by {
    pairs_among_judged(
      trusted,
      trusted.size,
      (a, b) => touches(runs, kind, leader, a, b),
      (a, b) => touches(kept_runs, kind, at, a, b),
    )
  }

  claim leads_exact_group(runs.before, runs.trusted, leader)
    == leads_exact_group(kept_runs.before, kept_runs.trusted, at)
  claim leads_exact_group(runs.after, runs.trusted, leader)
    == leads_exact_group(kept_runs.after, kept_runs.trusted, at)

  prove every j, item in kept {
    kept_runs.trusted[j] is not none
      and (kept_runs.trusted[j] == at) == (leader_at(runs.trusted, item) == leader)
  } by {
    leader_is_kept(runs, kept_runs, kept, j)
  }
}

proof fn leader_is_kept(runs: Runs, kept_runs: Runs, kept: [Int], at: Int) {
  require is_judged_selection(kept_runs, runs, kept), 0 <= at < kept.size
  claim kept_runs.trusted[at] is some(first)
    and leader_at(runs.trusted, kept[at]) == kept.get(first)
}
