// Times lists whose repairs come from several comparisons of four million items. Each repair knows
// which items were judged, and the list mustn't go through all of that for each one.
import random
import regroup { Applied, Repair, Verdict, apply_all, compare }

const size = 4_000_000

// This leaves room for a busy machine.
const slack = 3

data Run { applied: Applied, labels: List<Int?>, time: Duration }

// The time is the best of three tries.
fn run(repairs: [Repair], labels: [Int?]) -> Run {
  new_labels = List.filled_by(repairs.size, at => size + at)
  runs = List.filled_by(3, _ => {
    var proposed = copy labels
    start = Clock.monotonic()
    applied = apply_all(repairs, edit proposed, new_labels)
    Run { applied, labels: proposed, time: Clock.monotonic() - start }
  })

  runs.min_by(each => each.time) else panic("there are three")
}

fn check_time(shape: Str, time: Duration, expected: Duration) {
  Console.print("{shape}: {time.ms()} ms, against {expected.ms()}")
  if time > expected * slack { panic("the list took too long") }
}

// Each trusted group of ten is proposed as a seven and three unassigned items.
fn same_repairs_from_two_comparisons() {
  proposed = List.filled_by(size, item => if item % 10 < 7 { some(item / 10) } else { none })
  trusted = List.filled_by(size, item => Verdict.group(item / 10))
  lists = List.filled_by(2, _ => compare(proposed, trusted).repairs(450_000))
  own = run(lists[0], proposed)
  mixed = run(List.filled_by(450_000, at => lists[at % 2][at]), proposed)
  if mixed.applied != own.applied or mixed.labels != own.labels { panic("the lists differ") }
  check_time("two comparisons in turn", mixed.time, own.time)
}

// Small groups are drawn, and one list repairs them and undoes that, over and over. The items past
// those groups are in no repair, so they should add only the time that an empty list takes.
fn drawn_repairs_among_other_items() {
  var rng = random.new(1)
  drawn = 20_000
  proposed = List.filled_by(drawn, item => some(item / 10 * 10 + rng.below(3)))
  trusted: List<Verdict<Int>> = List.filled_by(drawn, item => {
    if rng.chance(0.1) { :unjudged } else { :group(item / 10 * 10 + rng.below(2)) }
  })

  // New records then join some of the groups.
  arrivals = List.filled_by(drawn / 10, _ => proposed[rng.below(drawn)])
  alone = run(to_and_fro(proposed, trusted), proposed + arrivals)

  padded = proposed + List<Int?>.filled(size - drawn, none)
  repairs = to_and_fro(padded, trusted + List<Verdict<Int>>.filled(size - drawn, :alone))
  among = run(repairs, padded + arrivals)
  if among.applied != alone.applied { panic("the other items changed what was made") }
  check_time("drawn repairs", among.time, alone.time + run([], padded + arrivals).time)
}

// The repairs for some labels, and then those that lead back to them, many times.
fn to_and_fro(proposed: [Int?], trusted: [Verdict<Int>]) -> List<Repair> {
  there = compare(proposed, trusted).repairs(size)
  as_proposed = List.filled_by(trusted.size, item => {
    if trusted[item] is :group(_) and proposed[item] is some(label) {
      Verdict.group(label)
    } else {
      trusted[item]
    }
  })

  back = compare(run(there, proposed).labels, as_proposed).repairs(size)
  List.filled_by(30, _ => there + back).flat_map(round => round)
}

fn main() {
  drawn_repairs_among_other_items()
  same_repairs_from_two_comparisons()
}
