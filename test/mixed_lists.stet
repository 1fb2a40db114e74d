// Times lists whose repairs come from several comparisons of four million items. Each repair knows
// which items were judged, and the list mustn't go through all of that for each one.
import regroup { Applied, Repair, Verdict, apply_all, compare }

const size = 4_000_000

// This leaves room for a busy machine.
const slack = 3

data Run { applied: Applied, labels: List<Int?>, time: Duration }

// The time is the best of three tries.
fn run(repairs: [Repair], labels: [Int?]) -> Run {
  new_labels = List.filled_by(repairs.size, at => size + at)
  runs = List.filled_by(3, _ => {
    var proposed = copy labels
    start = Clock.monotonic()
    applied = apply_all(repairs, edit proposed, new_labels)
    Run { applied, labels: proposed, time: Clock.monotonic() - start }
  })

  runs.min_by(each => each.time) else panic("there are three")
}

fn check_time(shape: Str, time: Duration, expected: Duration) {
  Console.print("{shape}: {time.ms()} ms, against {expected.ms()}")
  if time > expected * slack { panic("the list took too long") }
}

// Each trusted group of ten is proposed as a seven and three unassigned items.
fn same_repairs_from_two_comparisons() {
  proposed = List.filled_by(size, item => if item % 10 < 7 { some(item / 10) } else { none })
  trusted = List.filled_by(size, item => Verdict.group(item / 10))
  lists = List.filled_by(2, _ => compare(proposed, trusted).repairs(450_000))
  own = run(lists[0], proposed)
  mixed = run(List.filled_by(450_000, at => lists[at % 2][at]), proposed)
  if mixed.applied != own.applied or mixed.labels != own.labels { panic("the lists differ") }
  check_time("two comparisons in turn", mixed.time, own.time)
}

fn main() { same_repairs_from_two_comparisons() }
