// Grades a million items in the shapes that would be slowest for a plain search, and checks that
// the best repair keeps its promise. An argument sets another number of items.
import random
import regroup { Verdict, compare }

// The label that leaves an item unassigned, or alone.
const no_group = -1

fn grade(shape: Str, size: Int, proposed_of: fn(Int) -> Int, trusted_of: fn(Int) -> Int) {
  var proposed = List<Int?>(), trusted = List<Verdict<Int>>()
  for item in 0..size {
    (label, verdict) = (proposed_of(item), trusted_of(item))
    proposed.push(if label == no_group { none } else { label })
    trusted.push(if verdict == no_group { :alone } else { :group(verdict) })
  }

  start = Clock.monotonic()
  comparison = compare(proposed, trusted)
  scores = [
    comparison.pairs().adjusted_rand_index(),
    comparison.mean_item_score().map(score => score.f1()),
    comparison.information().v_measure(),
    comparison.adjusted_mutual_information(),
  ]

  scored = Clock.monotonic()
  repairs = comparison.repairs(100)
  Console.print(
    "{shape}: scored in {(scored - start).ms()} ms, ranked in {(Clock.monotonic() - scored).ms()} ms"
  )

  if not scores.all(score => score is some(value) and -1.0 <= value <= 1.0) {
    panic("a score is out of range")
  }

  if comparison.pairs().total() != size * (size - 1) / 2 { panic("the pairs don't add up") }
  repairs[0].apply(edit proposed, size)
  if compare(proposed, trusted).pairs() != comparison.pairs().plus(repairs[0].change) {
    panic("the best repair broke its promise")
  }
}

fn main() {
  size = (if Env.args() is [count] { count.to_int() } else { 1_000_000 })
    else panic("the argument isn't a number")
  var rng = random.new(1)
  grade(
    "small groups with slips",
    size,
    item => if rng.chance(0.05) { rng.below(size) / 4 } else { item / 4 },
    item => item / 4,
  )
  grade("nothing assigned", size, _ => no_group, _ => 0)
  grade("one large group and its strays", size, item => min(item, size / 100), _ => 0)
  grade("everything lumped", size, _ => 0, _ => no_group)
  grade("every size lumped", size, _ => 0, item => (2 * item).isqrt())
  grade("every size on both sides", size, item => item.isqrt(), _ => rng.below(size).isqrt())
  grade(
    "one stray in each group",
    size,
    item => item / 8,
    item => if item % 8 == 0 { no_group } else { 0 },
  )
  grade(
    "shared strays in each group",
    size,
    item => item / 25,
    item => if item % 5 == 0 { 1 + rng.below(300) } else { 0 },
  )
}
