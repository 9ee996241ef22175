import system { FakeLog, FakeStdout }

test "the demo's repeat begins inside its edge" {
  var stdout = FakeStdout.new()
  code = with Console = edit stdout, Log = FakeLog.new() { main() }
  expect code == 0
  band = "4 gold, 2 green, 2 red, 2 green, 4 gold"
  expect stdout.out.utf8_lossy().lines() == [
    "With a budget of 100 steps:",
    "  the repeat is unknown",
    "With a budget of 10000 steps:",
    "  lead-in: 5 black",
    "  repeat: 3 black, {band}, 1 black, {band}",
    "  black: 4 of 32 threads",
    "  gold: 16 of 32 threads",
    "  green: 8 of 32 threads",
    "  red: 4 of 32 threads",
  ]
}
