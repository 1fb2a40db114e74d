// Times a list of repairs, for the scripts beside this file.
import regroup { Applied, Repair, apply_all }

// What a list did, the labels that it left, and how long `apply_all` took.
pub data Timed<Label> { applied: Applied, labels: List<Label?>, time: Duration }

pub fn timed<Label: Key + Copy + Owned>(
  repairs: [Repair],
  before: [Label?],
  new_labels: [Label],
) -> Timed<Label> {
  var labels = copy before
  start = Clock.monotonic()
  applied = apply_all(repairs, edit labels, new_labels)
  Timed { applied, labels, time: Clock.monotonic() - start }
}

pub fn Timed.made(self) -> Int { @applied.outcomes.count(outcome => outcome is :made) }

// Prints the time, and panics if it's over the limit.
pub fn Timed.check_time(self, shape: Str, limit: Duration) {
  Console.print("{shape}: {@made()} made in {@time.ms()} ms, of {limit.ms()} allowed")
  if @time > limit { panic("the list took too long") }
}
