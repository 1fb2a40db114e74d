// What a tuning fixed and broke, and whether that's more than luck.
import ./changes { ChangeKind, PairChanges, Runs, count_for }
import ./margin { Conclusion, conclusion_for, margin_for }
import ./partners { all_changes, companies_of, partners_add_up }
import ./touched { TouchedGroup, touched_groups }

pub data Tuning {
  changes: PairChanges,
  groups: List<TouchedGroup>,  // The lowest gain is first, and then the lowest first item.
  broken: Int,
  mended: Int,
  margin: F64,             // Twice the root of the sum of the squares of the groups' gains.
  conclusion: Conclusion,  // It's `:unclear` unless the gain is beyond the margin.
}

pub fn Tuning.gain(self) -> Int { @changes.gain() }

pub fn tuning_of(runs: Runs) -> Tuning {
  claim every kind: ChangeKind { count_for(result.changes, kind) == runs.total(kind) }

  companies = companies_of(runs)
  var groups = touched_groups(runs, companies)
  groups.sort_by_int(group => group.gain())
  broken = groups.count(group => group.is_broken())
  mended = groups.count(group => group.is_mended())
  var squares: i128 = 0
  for group in groups { squares += i128(group.gain()) * group.gain() }

  changes = all_changes(companies)
  prove every kind: ChangeKind { count_for(changes, kind) == runs.total(kind) } by {
    partners_add_up(companies, runs, kind)
  }

  conclusion = conclusion_for(changes.gain(), squares)
  Tuning { changes, groups, broken, mended, margin: margin_for(squares), conclusion }
}
