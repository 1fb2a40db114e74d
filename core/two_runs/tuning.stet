// What a tuning fixed and broke, and whether that's more than luck.
import ./changes { ChangeKind, PairChanges, Runs, count_for, exact_gain }
import ./margin { Conclusion, conclusion_for, follows_from, margin_for }
import ./partners { all_changes, companies_of, partners_add_up }
import ./proofs/figures { figure_in, list_gives_figure, term_of }
import ./touched { TouchedGroup, are_all_touched, first_item, touched_groups }

pub data Tuning {
  changes: PairChanges,
  groups: List<TouchedGroup>,  // The lowest gain is first, and then the lowest first item.
  broken: Int,
  mended: Int,
  margin: F64,             // Twice the root of the sum of the squares of the groups' gains.
  conclusion: Conclusion,  // It's `:unclear` unless the gain is beyond the margin.
}

pub fn Tuning.gain(self) -> Int { @changes.gain() }

pub fn tuning_of(runs: Runs) -> Tuning {
  claim every kind: ChangeKind { count_for(result.changes, kind) == runs.total(kind) }
  claim are_all_touched(result.groups, runs, runs.trusted.size)
  claim are_worst_first(result.groups)
  claim sums_up_its_list(result)
  claim has_figures_of(result, runs)

  companies = companies_of(runs)
  var groups = touched_groups(runs, companies)

  // The groups that aren't listed add nothing to any of the three figures.
  proof {
    list_gives_figure(groups, runs, :broken, runs.trusted.size)
    list_gives_figure(groups, runs, :mended, runs.trusted.size)
    list_gives_figure(groups, runs, :squares, runs.trusted.size)
  }

  broken = groups.count(group => group.is_broken())
  mended = groups.count(group => group.is_mended())
  prove broken == groups.sum(group => term_of(group, :broken))
  prove mended == groups.sum(group => term_of(group, :mended))
  squares = sum_of_squares(groups)
  groups.sort_by_int(group => group.gain())
  prove groups.sorted((a, b) => exact_gain(a.changes) < exact_gain(b.changes))

  changes = all_changes(companies)
  prove every kind: ChangeKind { count_for(changes, kind) == runs.total(kind) } by {
    partners_add_up(companies, runs, kind)
  }

  conclusion = conclusion_for(changes.gain(), squares)
  Tuning { changes, groups, broken, mended, margin: margin_for(squares), conclusion }
}

fn sum_of_squares(groups: [TouchedGroup]) -> i128 {
  claim result == groups.sum(group => term_of(group, :squares))

  // The proof of the order needs this, since a sort's key mustn't overflow.
  claim every group in groups { gain_fits(group.changes) }

  var squares: i128 = 0
  for group in groups { squares += i128(group.gain()) * group.gain() }

  squares
}

spec fn gain_fits(changes: PairChanges) -> Bool {
  helped = changes.found + changes.cleared
  fits_int(helped) and fits_int(helped - changes.lost) and fits_int(exact_gain(changes))
}

spec fn fits_int(number: Int) -> Bool { Int.min_value() <= number <= Int.max_value() }

pub spec fn are_worst_first(groups: [TouchedGroup]) -> Bool {
  (every group in groups { group.items.size > 0 }) and every later, b in groups {
    every earlier in 0..later {
      a = groups[earlier]
      exact_gain(a.changes) < exact_gain(b.changes)
        or (exact_gain(a.changes) == exact_gain(b.changes) and first_item(a) < first_item(b))
    }
  }
}

pub spec fn sums_up_its_list(tuning: Tuning) -> Bool {
  squares = tuning.groups.sum(group => term_of(group, :squares))
  tuning.broken == tuning.groups.sum(group => term_of(group, :broken))
    and tuning.mended == tuning.groups.sum(group => term_of(group, :mended))
    and follows_from(tuning.conclusion, exact_gain(tuning.changes), squares)
}

// The same over every trusted group, listed or not, and with the margin.
spec fn has_figures_of(tuning: Tuning, runs: Runs) -> Bool {
  squares = figure_in(runs, :squares)
  tuning.broken == figure_in(runs, :broken)
    and tuning.mended == figure_in(runs, :mended)
    and follows_from(tuning.conclusion, exact_gain(tuning.changes), squares)
    and 0 <= squares <= i128.max_value()
    and identical(tuning.margin, margin_for(squares))
}
