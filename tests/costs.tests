// What a list of repairs costs has to follow its input, though each repair names whole groups.
import tasks { Limits }
import ./helpers { graded }
import ./model { Labels }

test "a large group's merges with many strays fit in little memory" {
  labels = Labels.numbered(50_000, item => min(item, 1000), _ => 0)
  sizes = tasks.isolated(limits: Limits { memory: 32 << 20 }, () => {
    graded(labels).repairs(1000).map(repair => (repair.staying.size, repair.moving.size))
  })

  expect sizes.size == 1000 and sizes.all(size => size == (49_000, 1))
}
