// What a tuning fixed and broke.
import ./changes { PairChanges, Runs }
import ./partners { all_changes, companies_of }

pub data Tuning { changes: PairChanges }

pub fn Tuning.gain(self) -> Int { @changes.gain() }

pub fn tuning_of(runs: Runs) -> Tuning { Tuning { changes: all_changes(companies_of(runs)) } }
