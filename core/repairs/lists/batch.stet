// Applies a whole list of repairs, without reading all the labels again for each one.
import ../../scores/pairs { PairCounts }
import ../repair { Repair }
import ./draft { Draft }
import ./proofs/steps { after_steps, refusal_is_final, reports }

pub type Outcome = made | skipped

pub data Applied {
  outcomes: List<Outcome>,  // One for each repair, in the order given.
  change: PairCounts,       // The total that the repairs that were made had promised.
}

pub type ListRefused =
  | out_of_labels  // A repair needed a new label, and none was left.
  | label_in_use   // The next new label would have put its items in some other group.

pub ListRefused is Shown {
  fn text(self) -> Text {
    match self {
      :out_of_labels => "a repair needs a new label, and there are none left"
      :label_in_use => "a repair needs a new label, and the next one is already in use"
    }
  }
}

// The repairs are made in a draft, so the labels aren't touched until nothing can fail.
pub fn apply_all<Label: Key + Copy>(
  repairs: [Repair],
  edit labels: [Label?],
  new_labels: [Label],
) -> Applied fails ListRefused {
  from new_labels

  spec end = after_steps(repairs, old labels, new_labels)

  claim if fails { labels == old labels }
  claim match end.refusal {
    some(:out_of_labels) => fails :out_of_labels
    some(:label_in_use) => fails :label_in_use
    none => succeeds and labels == end.labels and reports(result, end)
  }

  var draft = Draft.of(labels), taken = 0
  var applied = Applied { outcomes: [], change: PairCounts {} }
  for at, repair in repairs {
    invariant after_steps(repairs[..at], labels, new_labels)
      .is_at(draft.roster.labels, taken, applied)

    proof refusal_is_final(repairs, at + 1, labels, new_labels)
    if not draft.fits(repair) {
      applied.outcomes.push(:skipped)
      continue
    }

    if draft.label_kept_by(repair) is some(kept) {
      draft.make(repair, kept)
    } else {
      new_label = new_labels.get(taken) else fail :out_of_labels
      if draft.roster.is_in_use(new_label) { fail :label_in_use }
      draft.make(repair, new_label)
      taken += 1
    }

    applied.outcomes.push(:made)
    applied.change = applied.change.plus(repair.change)
  }

  for item, label in draft.roster.labels { labels[item] = label }
  applied
}
