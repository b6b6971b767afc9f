// An accepted call that lists a stable collection, which has just one order in a run.
import shakeout { Options, Run, check, investigate, replay, survey }
import ./helpers { accepting, calls_at, calls_in, finding_in, steady_in, trade }

// A collection that's too large to be left in order by chance.
fn keys(from: Int = 0) -> List<Int> { List.filled_by(12, n => from + n) }

fn list_twice(edit run: Run, from: Int = 0) -> List<Int> {
  first = run.stable_listing("map", keys(from))
  expect run.stable_listing("map", keys(from)) == first
  first
}

// Reversing hides this, so it takes a random run.
fn takes_middle(edit run: Run, site: Str) -> Bool { run.choose(site, [0, 1, 2]) == 1 }

test "accepting either listing of a stable collection keeps both conventional" {
  steady = steady_in(investigate(accepting("map", [each(1, 2)]), run => list_twice(edit run)))
  expect steady.result == keys() and steady.varied_sites.is_empty()
}

test "an accident beside a stable collection is found, and its replay leaves that conventional" {
  finding = finding_in(investigate(accepting("map", [2], seed: each(0..20)), run => {
    (list_twice(edit run), takes_middle(edit run, "map"))
  }))

  expect finding.variations == [trade("map", 0, 1, call: 3)]
}

test "a finding that's cut short leaves an accepted listing conventional" {
  finding = finding_in(
    investigate(Options { ..accepting("map", [2]), max_narrowing_runs: 0 }, run => {
      _ = list_twice(edit run)
      run.listing("map", keys())[0]
    })
  )

  expect finding.was_cut_short and calls_in(finding) == [("map", 3)]
}

test "a survey blames no site for an accepted listing's order" {
  surveyed =
    survey(accepting("map", [2]), run => (list_twice(edit run), takes_middle(edit run, "a")))
  expect surveyed.is_complete and surveyed.to_accept == ["a"]
}

test "another stable collection at the site is still searched" {
  finding = finding_in(investigate(accepting("map", [2]), run => {
    (list_twice(edit run), list_twice(edit run, from: 100)[0])
  }))

  expect calls_in(finding) == [("map", 3)]
}

fn two_key_lists(edit run: Run, last_key: Int) -> (List<Int>, List<Int>) {
  (run.stable_listing("map", [12, 13]), run.stable_listing("map", [21, last_key]))
}

test "accepting a stable listing hides another just if their items print the same characters" {
  steady = steady_in(investigate(accepting("map", [1]), run => two_key_lists(edit run, 31)))
  expect steady.varied_sites.is_empty()

  finding = finding_in(investigate(accepting("map", [1]), run => two_key_lists(edit run, 32)))
  expect finding.causes == ["map, call 2: 21 and 32 traded places"]
}

test "a stable collection can vary in a run where no accepted call lists it" {
  finding = finding_in(investigate(accepting("map", [2]), run => {
    if run.stable_listing("map", [1, 2])[0] == 2 { 0 } else { run.stable_listing("map", [1, 2])[0] }
  }))

  expect finding.variations == [trade("map", 0, 1)]
}

test "an accident is found though a choice moves it to the number of a stable listing" {
  finding = finding_in(investigate(accepting("map", [2, 4]), run => {
    has_detour = takes_middle(edit run, "coin")
    _ = list_twice(edit run)
    if has_detour { return takes_middle(edit run, "map") }
    list_twice(edit run, from: 100) != keys(100)
  }))

  expect calls_in(finding) == [("coin", 1), ("map", 3)]
}

test "an accident is found though a discarded run had a stable listing in its place" {
  finding = finding_in(investigate(accepting("map", [3, 4]), run => {
    if run.stable_listing("map", keys()) == keys() { return takes_middle(edit run, "map") }
    _ = list_twice(edit run, from: 100)
    run.stable_listing("map", keys()).is_empty()
  }))

  expect calls_in(finding) == [("map", 2)]
}

data Disordered {}

test "a test that stops at the first wrong order doesn't take a run for each accepted call" {
  var count = 0
  expect check(
    Options { ..accepting("map", List.filled_by(100, n => 2 * n + 2)), runs: 10 },
    run => {
      count += 1
      for from in 0..100 {
        if list_twice(edit run, from * 100) != keys(from * 100) { fail Disordered {} }
      }

      true
    },
  )

  // Two runs are conventional, and each of the others is made twice.
  expect count == 2 + 2 * 10
}

test "an accident is found beyond accepted listings that only a varied run makes" {
  finding = finding_in(investigate(accepting("map", List.filled_by(10, n => 2 * n + 2)), run => {
    if not takes_middle(edit run, "coin") { return false }
    for from in 0..10 {
      if list_twice(edit run, from * 100) != keys(from * 100) { fail Disordered {} }
    }

    takes_middle(edit run, "map")
  }))

  expect calls_in(finding) == [("coin", 1), ("map", 21)]
}

fn listings_and_ids(edit run: Run) -> (List<Int>, Int, Bool) {
  listed = list_twice(edit run)
  ids = List.filled_by(400, _ => run.fresh_id("map"))
  (listed, ids[200..].sum(), 1 < ids[0] < 10_000)
}

test "one run can have both its identifiers and its orders put right" {
  options = accepting("map", [2] + List.filled_by(200, n => 203 + n), seed: each(0..5))
  finding = finding_in(investigate(options, listings_and_ids))
  expect calls_in(finding) == [("map", 3)]
  expect replay(finding.variations, listings_and_ids) == (keys(), 60_100, true)
}
