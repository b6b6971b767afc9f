import shakeout { Finding, Options, Run, check, investigate, replay }
import ./helpers { finding_in, sites_in, steady_in, three_accidents, trade }

test "an accident that isn't accepted is still found" {
  _ = check(Options { accepted: ["headers", "server"] }, three_accidents) catch Finding(finding) {
    expect sites_in(finding) == ["order"]
    return
  }

  panic("the check passed")
}

test "a test is steady once all its accidents are accepted" {
  options = Options { accepted: ["headers", "order", "server"] }
  expect check(options, three_accidents) == ("Ann,Bo,Cy", 1, "Ann", 6)
  expect steady_in(investigate(options, three_accidents)).varied_sites == ["sum"]
}

test "names match exactly, and a repeated or unreached one is harmless" {
  near_misses: List<Text> = ["Row", "ro", "row ", "row 1", "", "*"]
  expect investigate(Options { accepted: near_misses }, run => run.fresh_id("row")) is :depends(_)
  expect check(Options { accepted: ["row", "other", "row"] }, run => run.fresh_id("row")) == 1
}

fn later_answers(options: Options) -> List<Text> {
  var seen = List<Text>()
  _ = check(options, run => {
    _ = run.listing("earlier", [1, 2, 3, 4])
    seen.push("{run.listing("later", [1, 2, 3, 4])} {run.fresh_id("later")}")
    true
  })

  seen
}

test "accepting a site doesn't change what a seed gives the others" {
  expect later_answers(Options { accepted: ["earlier"] }) == later_answers(Options {})
}

fn order_and_user(edit run: Run) -> (Int, Int) {
  order = run.fresh_id("orders")
  user = run.fresh_id("users")
  expect order != user
  (order, user)
}

test "no site is blamed for taking an accepted site's identifier" {
  options = Options { seed: each(0..20), accepted: ["users"] }
  expect check(options, run => order_and_user(edit run).1) == 2
}

test "a finding leaves an accepted site its identifier" {
  finding = finding_in(investigate(Options { seed: each(0..20), accepted: ["users"] }, run => {
    (order, user) = order_and_user(edit run)
    order < user
  }))

  expect finding.variations == [trade("orders", 0, 2)]
  expect replay(finding.variations, order_and_user) == (3, 2)
}
