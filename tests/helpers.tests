import regroup { Comparison, compare }
import ./model { Labels }

pub fn graded(labels: Labels) -> Comparison { compare(labels.proposed, labels.trusted) }

pub fn spelled(proposed: Str, trusted: Str) -> Comparison {
  graded(Labels.spelled(proposed, trusted))
}
