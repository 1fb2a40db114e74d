// The figures that are added up over the list are the same over all the trusted groups, since one
// that wasn't touched adds nothing. It's all proofs.
import ../../labels { leader_at }
import ../../lemmas/counting { pair_is_counted }
import ../changes { ChangeKind, Runs, exact_gain, have_same_leader }
import ../touched { TouchedGroup, are_all_touched, first_item }
import ./around { count_around, is_touched, leads_exact_group, touches }

pub type Figure = broken | mended | squares

pub spec fn square(number: Int) -> Int {
  opaque
  number * number
}

// What a listed group adds to a figure.
pub spec fn term_of(group: TouchedGroup, figure: Figure) -> Int {
  term(figure, exact_gain(group.changes), group.was_exact, group.is_exact)
}

// What the group that this item leads adds, if there is one.
pub spec fn term_at(runs: Runs, figure: Figure, leader: Int) -> Int {
  opaque
  gain = count_around(runs, :found, leader)
    + count_around(runs, :cleared, leader)
    - count_around(runs, :lost, leader)
    - count_around(runs, :introduced, leader)
  was_exact = leads_exact_group(runs.before, runs.trusted, leader)
  term(figure, gain, was_exact, leads_exact_group(runs.after, runs.trusted, leader))
}

spec fn term(figure: Figure, gain: Int, was_exact: Bool, is_exact: Bool) -> Int {
  match figure {
    :broken => Int(was_exact and not is_exact)
    :mended => Int(not was_exact and is_exact)
    :squares => square(gain)
  }
}

pub spec fn figure_in(runs: Runs, figure: Figure) -> Int {
  range_list(0, runs.trusted.size).sum(leader => term_at(runs, figure, leader))
}

pub proof fn list_gives_figure(groups: [TouchedGroup], runs: Runs, figure: Figure, size: Int) {
  require groups.strictly_sorted((a, b) => first_item(a) < first_item(b))
  require are_all_touched(groups, runs, size)
  claim groups.sum(group => term_of(group, figure))
    == range_list(0, size).sum(leader => term_at(runs, figure, leader))

  if groups.last() is some(last) and first_item(last) == size - 1 {
    list_gives_figure(groups[..groups.size - 1], runs, figure, size - 1)
  } else if size > 0 {
    list_gives_figure(groups, runs, figure, size - 1)
    untouched_group_adds_nothing(runs, figure, size - 1)
  }
}

proof fn untouched_group_adds_nothing(runs: Runs, figure: Figure, leader: Int) {
  spec size = runs.trusted.size

  require not is_touched(runs, leader)

  claim term_at(runs, figure, leader) == 0

  if leader_at(runs.trusted, leader) == leader {
    prove every item in 0..size {
      runs.trusted[item] is none
        or have_same_leader(runs.before, leader, item) == have_same_leader(runs.after, leader, item)
    } by {
      kind = match (have_same_leader(runs.before, leader, item), runs.trusted[item] == leader) {
        (false, true) => ChangeKind.found
        (true, true) => ChangeKind.lost
        (true, false) => ChangeKind.cleared
        (false, false) => ChangeKind.introduced
      }

      pair_is_counted(
        size,
        (a, b) => touches(runs, kind, leader, a, b),
        min(leader, item),
        max(leader, item),
      )
    }
  }
}
