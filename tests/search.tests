// The runs that a search makes, and its options.
import random
import shakeout { Options, Run, check, investigate, replay }
import ./helpers { finding_in, trade }

data Refused { name: Text }

test "a test that relies only on what's promised is steady" {
  verdict = investigate(run => {
    names = run.listing("names", ["bo", "ann", "cy"])
    sizes = run.sorted_by("by size", names, name => name.size).map(name => name.size)
    _ = run.choose("only one", [1])
    (sizes, run.fresh_id("user") != run.fresh_id("user"))
  })

  :steady(steady) = verdict else panic("got {verdict}")
  expect steady.result.0 == [2, 2, 3] and steady.result.1
  expect steady.varied_sites == ["names", "by size", "user"]
}

test "the first varied run reverses everything, and there are as many as were asked for" {
  var seen = List<Text>()
  _ = investigate(Options { runs: 5 }, run => {
    listed = run.listing("a", [1, 2, 3, 4])
    sorted = run.sorted_by("b", [1, 2, 3, 4, 5], n => n % 2)
    descending = run.fresh_id("c") > run.fresh_id("c")
    seen.push("{listed} {sorted} {run.choose("d", [1, 2, 3]) else 0} {descending}")
    true
  })

  expect seen.size == 2 + 5
  expect seen[0] == "[1, 2, 3, 4] [2, 4, 1, 3, 5] 1 false"
  expect seen[2] == "[4, 3, 2, 1] [4, 2, 5, 3, 1] 3 true"
}

fn answers_by_run(options: Options) -> List<Text> {
  var seen = List<Text>()
  _ = investigate(options, run => {
    sorted = run.sorted_with("a", [1, 2, 3, 4, 5], (a, b) => a % 2 < b % 2)
    seen.push("{sorted} {run.choose("b", [1, 2, 3]) else 0}")
    true
  })

  seen
}

test "every legal answer to small questions comes up" {
  expect Set.of(answers_by_run(Options { runs: 500 })).size == 2 * 6 * 3
}

test "a seed repeats its runs, and another seed makes others" {
  expect answers_by_run(Options { seed: 1 }) == answers_by_run(Options { seed: 1 })
  expect answers_by_run(Options { seed: 1 }) != answers_by_run(Options { seed: 2 })
}

test "varied identifiers fit in an i32" {
  verdict = investigate(run => List.filled_by(50, _ => run.fresh_id("a")).all(id => id < 1 << 31))
  expect verdict is :steady(steady) and steady.result
}

fn listings_agree(edit run: Run) -> Bool { run.listing("a", [1, 2]) == run.listing("a", [1, 2]) }

test "a dependence that reversing hides is still found" {
  finding = finding_in(investigate(listings_agree))
  expect finding.conventional == "returned true" and finding.varied == "returned false"
  expect not replay(finding.variations, listings_agree)
}

fn admit_only(name: Str, edit run: Run) -> Bool {
  first = run.listing("queue", ["ann", "bo"])[0]
  if first != name { fail Refused { name: first } }
  true
}

test "a failure in a varied run is a change" {
  finding = finding_in(investigate(run => admit_only("ann", edit run)))
  expect finding.varied == `failed with Refused { name: "bo" }`
}

test "a failure in the conventional run is passed on" {
  expect investigate(run => admit_only("bo", edit run)) fails Refused { name: "ann" }
}

test "a replay passes on the test's failure, even if a variation went unused" {
  expect replay([trade("typo", 0, 1)], run => admit_only("bo", edit run)) fails Refused {
    name: "ann",
  }
}

test "random runs give out identifiers that are close together, and ones that are far apart" {
  var seen = Set<Int>()
  _ = investigate(run => {
    seen.add(run.fresh_id("a"))
    true
  })

  expect seen.any(id => 1 < id < 100) and seen.any(id => 1_000_000 < id < 1 << 30)
}

// This reads each field, since a literal would fill in any that it left out with the same default.
test "the defaults are the documented ones" {
  defaults = Options {}
  expect defaults.runs == 100 and defaults.seed == 0 and defaults.max_narrowing_runs == 10_000
  expect defaults.accepted.is_empty() and defaults.accepted_calls.is_empty()
  expect defaults.max_findings == 20 and defaults.looks_for_needless
}

test "check uses its options" {
  options = Options { runs: 7, seed: 3 }
  var checked = List<Int>(), investigated = List<Int>()
  _ = check(options, run => note_id(edit run, edit checked))
  _ = investigate(options, run => note_id(edit run, edit investigated))
  expect checked == investigated and checked.size == 2 + 7
}

fn note_id(edit run: Run, edit seen: List<Int>) -> Bool {
  seen.push(run.fresh_id("a"))
  true
}
