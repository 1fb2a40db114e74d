// A score that would be 0/0 is none, since any number in its place would be taken for a result.
pub fn ratio(part: F64, whole: F64) -> F64? {
  if whole == 0.0 { none } else { part / whole }
}
