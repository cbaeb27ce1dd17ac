import system { FakeLog, FakeStdout }

test "the demo assembles a trip, rearranges it, closes it and opens it again" {
  var stdout = FakeStdout.new()
  code = with Console = edit stdout, Log = FakeLog.new() { main() }
  expect code == 0
  expect stdout.out.utf8_lossy().lines() == [
    "Oslo > Berlin > Prague > Vienna > Rome",
    "Two legs after Berlin: Vienna",
    "Oslo to Rome: 4 legs",
    "Refused: key Berlin is already followed by Prague",
    "Oslo > Malmo > Berlin > Vienna > Prague > Rome",
    "Oslo > Malmo > Berlin > Vienna > Prague > Rome, and back",
    "Vienna > Prague > Rome > Oslo > Malmo > Berlin",
  ]
}
