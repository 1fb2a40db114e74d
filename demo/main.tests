import system { FakeLog, FakeStdout }

test "the demo's repairs leave no error" {
  var stdout = FakeStdout.new()
  code = with Console = edit stdout, Log = FakeLog.new() { main() }
  expect code == 0
  expect stdout.out.utf8_lossy().lines() == [
    "10 of 11 records were judged",
    "Pairs: precision 0.60, recall 0.38",
    "Items: precision 0.87, recall 0.70",
    "V-measure: 0.81",
    "Adjusted Rand index: 0.38",
    "Adjusted mutual information: 0.49",
    "Gain 4: merge [LEE ANN, LEE A] into [Ann Lee, Ann B. Lee]",
    "Gain 2: split [Joan Diaz] from [Jon Diaz, John Diaz, J. Diaz]",
    "Gain 1: merge [P. Rau] into [Priya Rao]",
    "Pairs in error: 7 before repair, 0 after",
  ]
}
