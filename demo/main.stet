// Grades a deduplicator's groups of customer records, lists what to repair, and then makes the best
// repair until none is left.
import regroup { Comparison, Repair, Verdict, compare }

// `cluster` is the deduplicator's answer, and `person` is what a reviewer found.
data Record { name: Text, cluster: Int?, person: Verdict<Text> }

const records: List<Record> = [
  Record { name: "Ann Lee", cluster: 1, person: :group("ann") },
  Record { name: "Ann B. Lee", cluster: 1, person: :group("ann") },
  Record { name: "LEE ANN", cluster: 2, person: :group("ann") },
  Record { name: "LEE A", cluster: 2, person: :group("ann") },
  Record { name: "Jon Diaz", cluster: 3, person: :group("jon") },
  Record { name: "John Diaz", cluster: 3, person: :group("jon") },
  Record { name: "Joan Diaz", cluster: 3, person: :alone },
  Record { name: "J. Diaz", cluster: 3, person: :unjudged },
  Record { name: "Priya Rao", cluster: none, person: :group("priya") },
  Record { name: "P. Rau", cluster: none, person: :group("priya") },
  Record { name: "Tom Berg", cluster: none, person: :alone },
]

fn shown(score: F64?) -> Text {
  if score is some(value) { value.to_fixed(2) } else { "n/a" }
}

fn print_scores(comparison: Comparison) {
  pairs = comparison.pairs()
  items = comparison.mean_item_score()
  Console.print("{comparison.judged()} of {comparison.size()} records were judged")
  Console.print("Pairs: precision {shown(pairs.precision())}, recall {shown(pairs.recall())}")
  Console.print("Items: precision {shown(items?.precision)}, recall {shown(items?.recall)}")
  Console.print("V-measure: {shown(comparison.information().v_measure())}")
  Console.print("Adjusted Rand index: {shown(pairs.adjusted_rand_index())}")
  Console.print("Adjusted mutual information: {shown(comparison.adjusted_mutual_information())}")
}

fn names(items: [Int]) -> Text { items.map(item => records[item].name).join(", ") }

fn describe(repair: Repair) -> Text {
  match repair.kind {
    :merge => "merge [{names(repair.moving)}] into [{names(repair.staying)}]"
    :split => "split [{names(repair.moving)}] from [{names(repair.staying)}]"
  }
}

fn main() {
  var proposed = records.map(record => record.cluster)
  trusted = records.map(record => record.person)
  comparison = compare(proposed, trusted)
  print_scores(comparison)
  for repair in comparison.repairs(5) { Console.print("Gain {repair.gain()}: {describe(repair)}") }

  var unused_cluster = 100
  while compare(proposed, trusted).repairs(1) is [best] {
    best.apply(edit proposed, unused_cluster)
    unused_cluster += 1
  }

  errors_left = compare(proposed, trusted).pairs().errors()
  Console.print("Pairs in error: {comparison.pairs().errors()} before repair, {errors_left} after")
}
