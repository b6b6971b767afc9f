// Identifiers whose variation only matters through the number that a later call gets.
import shakeout { Options, Run, check, investigate, replay, survey }
import ./helpers { finding_in, trade }

fn is_order_first(edit run: Run) -> Bool {
  for _ in 0..5 { _ = run.fresh_id("log") }
  run.fresh_id("order") < run.fresh_id("payment")
}

test "a survey never lists the site of identifiers that are thrown away" {
  options = Options { seed: each(0..200) }
  surveyed = survey(options, is_order_first)
  expect surveyed.is_complete and surveyed.to_accept is ["order"] | ["order", "payment"]
  expect check(Options { ..options, accepted: surveyed.to_accept }, is_order_first)
  for finding in surveyed.findings { expect not replay(finding.variations, is_order_first) }
}

test "a report names the later call, and the number that it got" {
  finding = finding_in(investigate(Options { runs: 2000, accepted: ["order"] }, is_order_first))
  [varied] = finding.variations else panic("got {finding}")
  expect varied.site == "log" and not replay(finding.variations, is_order_first)
  expect finding.causes == ["payment, call 1: identifier {varied.call} was given in place of 7"]
}

fn two_ids(edit run: Run) -> (Int, Int) { (run.fresh_id("a"), run.fresh_id("b")) }

test "one variation is blamed on whichever call's number matters" {
  (is_later, site) = each((true, "b"), (false, "a"))
  surveyed = survey(Options { runs: 2000 }, run => {
    (a, b) = two_ids(edit run)
    if is_later { b == 1 } else { a == 2 }
  })

  [finding] = surveyed.findings else panic("got {surveyed}")
  expect finding.variations == [trade("a", 0, 1)] and surveyed.to_accept == [site]
  expect replay(finding.variations, two_ids) == (2, 1)
}
