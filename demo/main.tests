import system { FakeLog, FakeStdout }

test "the demo finds the tie, replays it and checks the fix" {
  var stdout = FakeStdout.new()
  code = with Console = edit stdout, Log = FakeLog.new() { main() }
  expect code == 0
  expect stdout.out.utf8_lossy().lines() == [
    "The result depends on behavior that isn't promised.",
    "  At wins, call 1: Bo and Di traded places.",
    "Conventionally, the test returned Bo.",
    "With that varied, it returned Di.",
    `To replay it: [Variation { site: "wins", call: 1, swaps: [Swap { first: 1, second: 3 }] }]`,
    "Replayed, the champion is Di.",
    "With a rule for ties, it's always Bo.",
  ]
}
