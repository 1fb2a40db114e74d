// What a tuning fixed and broke.
import ./changes { PairChanges, Runs }
import ./partners { all_changes, companies_of }
import ./touched { TouchedGroup, touched_groups }

pub data Tuning {
  changes: PairChanges,
  groups: List<TouchedGroup>,  // The lowest gain is first, and then the lowest first item.
  broken: Int,
  mended: Int,
}

pub fn Tuning.gain(self) -> Int { @changes.gain() }

pub fn tuning_of(runs: Runs) -> Tuning {
  companies = companies_of(runs)
  var groups = touched_groups(runs, companies)
  groups.sort_by_int(group => group.gain())
  broken = groups.count(group => group.is_broken())
  mended = groups.count(group => group.is_mended())
  Tuning { changes: all_changes(companies), groups, broken, mended }
}
