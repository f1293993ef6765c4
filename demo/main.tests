import system { FakeLog, FakeStdout }

test "the courier goes around, collects before delivering, and the paint shop washes only once" {
  var stdout = FakeStdout.new()
  code = with Console = edit stdout, Log = FakeLog.new() { main() }
  expect code == 0
  expect stdout.out.utf8_lossy().lines() == [
    "Depot > Bakery > School > Mill > Harbor > Clinic and back: 15468 m, optimal",
    "Depot > Mill > Bakery > Harbor and back: 18000 m, optimal",
    "red > white > yellow > navy > black: 45 minutes of changeover, optimal",
  ]
}
