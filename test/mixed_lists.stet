// Times lists whose repairs come from several comparisons of four million items. Each repair knows
// which items were judged, and the list mustn't go through all of that for each one.
import random
import regroup { Repair, Verdict, compare }
import ./timing { Timed, timed }

const size = 4_000_000

// This leaves room for a busy machine.
const slack = 3

fn best_of_three(repairs: [Repair], labels: [Int?]) -> Timed<Int> {
  new_labels = List.filled_by(repairs.size, at => size + at)
  tries = List.filled_by(3, _ => timed(repairs, labels, new_labels))
  tries.min_by(each => each.time) else panic("there are three")
}

// Each trusted group of ten is proposed as a seven and three unassigned items.
fn same_repairs_from_two_comparisons() {
  proposed = List.filled_by(size, item => if item % 10 < 7 { some(item / 10) } else { none })
  trusted = List.filled_by(size, item => Verdict.group(item / 10))
  lists = List.filled_by(2, _ => compare(proposed, trusted).repairs(450_000))
  own = best_of_three(lists[0], proposed)
  mixed = best_of_three(List.filled_by(450_000, at => lists[at % 2][at]), proposed)
  if mixed.applied != own.applied or mixed.labels != own.labels { panic("the lists differ") }
  mixed.check_time("two comparisons in turn", own.time * slack)
}

// Small groups are drawn, and one list repairs them and undoes that, over and over. The items past
// those groups are in no repair, so they should add only the time that an empty list takes.
fn drawn_repairs_among_other_items() {
  var rng = random.new(1)
  drawn = 20_000
  proposed = List.filled_by(drawn, item => some(item / 10 * 10 + rng.below(3)))
  trusted: List<Verdict<Int>> = List.filled_by(drawn, item => {
    if rng.chance(0.1) { :unjudged } else { :group(item / 10 * 10 + rng.below(2)) }
  })

  // New records then join some of the groups.
  arrivals = List.filled_by(drawn / 10, _ => proposed[rng.below(drawn)])
  alone = best_of_three(to_and_fro(proposed, trusted), proposed + arrivals)

  padded = proposed + List<Int?>.filled(size - drawn, none)
  repairs = to_and_fro(padded, trusted + List<Verdict<Int>>.filled(size - drawn, :alone))
  among = best_of_three(repairs, padded + arrivals)
  if among.applied != alone.applied { panic("the other items changed what was made") }
  empty = best_of_three([], padded + arrivals)
  among.check_time("drawn repairs", (alone.time + empty.time) * slack)
}

// The repairs for some labels, and then those that lead back to them, many times.
fn to_and_fro(proposed: [Int?], trusted: [Verdict<Int>]) -> List<Repair> {
  there = compare(proposed, trusted).repairs(size)
  as_proposed = List.filled_by(trusted.size, item => {
    if trusted[item] is :group(_) and proposed[item] is some(label) {
      Verdict.group(label)
    } else {
      trusted[item]
    }
  })

  back = compare(best_of_three(there, proposed).labels, as_proposed).repairs(size)
  List.filled_by(30, _ => there + back).flat_map(round => round)
}

fn main() {
  drawn_repairs_among_other_items()
  same_repairs_from_two_comparisons()
}
