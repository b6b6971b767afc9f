// Tests that go on asking until they get the answer that they want.
import shakeout { Options, Run, investigate, replay }
import ./helpers { calls_in, finding_in, steady_in }

// Returns how many choices it took. It panics where a real loop would fill the memory.
fn connect(edit run: Run) -> Int {
  var count = 1
  while run.choose("server", ["up", "down"]) != "up" {
    count += 1
    if count > 100_000 { panic("the loop doesn't end") }
  }

  count
}

test "a retry loop that doesn't change the result is steady" {
  steady = steady_in(investigate(run => {
    _ = connect(edit run)
    0
  }))

  expect steady.result == 0 and steady.varied_sites == ["server"]
}

test "relying on the first try is narrowed to one retry" {
  finding = finding_in(investigate(connect))
  expect calls_in(finding) == [("server", 1)] and replay(finding.variations, connect) == 2
}

test "relying on three tries is narrowed to three retries" {
  finding = finding_in(investigate(run => connect(edit run) <= 3))
  expect calls_in(finding) == [("server", 1), ("server", 2), ("server", 3)]
}
