import tasks { Limits }

// A walk that never ends fails the test at once. Sizes this large can't be tested through labels.
fn timed_variation(proposed_sizes: [Int], trusted_sizes: [Int]) -> F64 {
  tasks.isolated(
    limits: Limits { cpu: :total(100ms) },
    () => expected_variation(proposed_sizes, trusted_sizes),
  )
}

test "one huge group on both sides can't vary" {
  items = each(189_812_533, 190_000_001)
  expect timed_variation([items], [items]) == 0.0
}
