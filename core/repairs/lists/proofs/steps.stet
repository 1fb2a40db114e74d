// What it means to apply a list of repairs, with a step for each. It's all proofs.
import ../../repair { Repair }
import ../batch { Applied, ListRefused, Outcome }

// How things stand after some of the steps.
pub spec data Progress<Label: Equal> {
  labels: List<Label?>,
  taken: Int,  // How many of the new labels have been used.
  outcomes: List<Outcome>,
  made: List<Repair>,
  refusal: ListRefused?,
}

pub spec fn after_steps<Label: Equal>(
  repairs: [Repair],
  labels: [Label?],
  new_labels: [Label],
) -> Progress<Label> {
  claim result.labels.size == labels.size

  last = repairs.last()
    else return Progress { labels, taken: 0, outcomes: [], made: [], refusal: none }
  after_step(after_steps(repairs[..repairs.size - 1], labels, new_labels), last, new_labels)
}

spec fn after_step<Label: Equal>(
  before: Progress<Label>,
  repair: Repair,
  new_labels: [Label],
) -> Progress<Label> {
  if before.refusal is not none { return before }
  if not repair.fits_in(before.labels) {
    return Progress { ..before, outcomes: before.outcomes + [:skipped] }
  }

  kept = repair.label_kept_in(before.labels)
  wanted = kept else new_labels.get(before.taken)
  label = wanted else return Progress { ..before, refusal: :out_of_labels }
  if kept is none and before.labels.any(other => other == label) {
    return Progress { ..before, refusal: :label_in_use }
  }

  Progress {
    labels: repair.made_in(before.labels, label),
    taken: before.taken + Int(kept is none),
    outcomes: before.outcomes + [:made],
    made: before.made + [repair],
    refusal: none,
  }
}

// Whether it has each repair's outcome, and the total that those made had promised.
pub spec fn reports<Label: Equal>(applied: Applied, progress: Progress<Label>) -> Bool {
  applied.outcomes == progress.outcomes
    and applied.change.correct == progress.made.sum(repair => repair.change.correct)
    and applied.change.wrong == progress.made.sum(repair => repair.change.wrong)
    and applied.change.missed == progress.made.sum(repair => repair.change.missed)
    and applied.change.apart == progress.made.sum(repair => repair.change.apart)
}

// Whether a loop that has these values has come just this far, with no refusal.
pub spec fn Progress.is_at(self, labels: [Label?], taken: Int, applied: Applied) -> Bool {
  @refusal is none and @labels == labels and @taken == taken and reports(applied, self)
}

pub proof fn refusal_is_final<Label: Equal>(
  repairs: [Repair],
  steps: Int,
  labels: [Label?],
  new_labels: [Label],
) {
  spec early = after_steps(repairs[..steps], labels, new_labels).refusal

  require 0 <= steps <= repairs.size

  claim early is none or after_steps(repairs, labels, new_labels).refusal == early

  if steps < repairs.size {
    refusal_is_final(repairs[..repairs.size - 1], steps, labels, new_labels)
  }
}

pub proof fn step_makes_all_or_nothing<Label: Equal>(
  before: Progress<Label>,
  repair: Repair,
  new_labels: [Label],
) {
  spec after = after_step(before, repair, new_labels)

  claim if after.made.size > before.made.size {
    identical(after.made, before.made + [repair]) and repair.turns(before.labels, after.labels)
  } else {
    identical(after.made, before.made) and after.labels == before.labels
  }
}
