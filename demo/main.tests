import system { FakeLog, FakeStdout }

test "the auction brings in the most that it can" {
  var stdout = FakeStdout.new()
  code = with Console = edit stdout, Log = FakeLog.new() { main() }
  expect code == 0
  expect stdout.out.utf8_lossy().lines() == [
    "Settled before the search:",
    "  Juggler offers nothing",
    "  Busker wins unless its one rival does",
    "  Butcher outbids all its rivals together",
    "Winners:",
    "  Baker pays 70 for stalls [1, 2]",
    "  Grocer pays 55 for stalls [4, 5]",
    "  Busker pays 20 for stalls [6]",
    "  Butcher pays 90 for stalls [7, 8]",
    "The total is 235, and no other choice brings in more.",
  ]
}
