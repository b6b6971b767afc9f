// Accepting single calls of a site.
import shakeout { AcceptedCall, Options, Run, check, investigate, replay, survey }
import sim
import tasks { StopReport }
import ./helpers { accepting, calls_at, calls_in, finding_in, later_answers, steady_in, trade }

fn two_maps(edit run: Run) -> (Text, List<Int>) {
  (run.listing("map", ["Host", "Accept"]).join(","), run.listing("map", [1, 2, 3]))
}

// Only the first call has an accident.
fn words_and_sum(edit run: Run) -> (Text, Int) {
  (words, numbers) = two_maps(edit run)
  (words, numbers.sum())
}

// Both calls have one.
fn words_and_first(edit run: Run) -> (Text, Int) {
  (words, numbers) = two_maps(edit run)
  (words, numbers[0])
}

test "accepting the call with the accident makes a test steady, and its site is still varied" {
  steady = steady_in(investigate(accepting("map", [1]), words_and_sum))
  expect steady.result == ("Host,Accept", 6) and steady.varied_sites == ["map"]
  expect calls_in(finding_in(investigate(accepting("map", [2]), words_and_sum))) == [("map", 1)]
}

test "an accident in another call of the site is found" {
  finding = finding_in(investigate(accepting("map", [1]), words_and_first))
  expect calls_in(finding) == [("map", 2)]
  expect replay(finding.variations, words_and_first) is ("Host,Accept", 2 | 3)
}

test "a site isn't varied if all of its calls are accepted" {
  steady = steady_in(investigate(accepting("map", [1, 2]), words_and_first))
  expect steady.result == ("Host,Accept", 1) and steady.varied_sites.is_empty()
}

test "names match exactly, and a repeated, unreached or needless call is harmless" {
  accepted_calls = calls_at("map", [1, 1, 9, Int.max_value()]) + calls_at("Map", [2])
  finding = finding_in(investigate(Options { accepted_calls }, words_and_first))
  expect calls_in(finding) == [("map", 2)]

  steady = steady_in(investigate(Options { accepted: ["map"], accepted_calls }, words_and_first))
  expect steady.result == ("Host,Accept", 1) and steady.varied_sites.is_empty()
}

test "a number below 1 is refused" {
  sim.allow_panics(1)
  call = each(0, -1, Int.min_value())
  expect tasks.isolated(() => AcceptedCall { site: "map", call }) fails StopReport {
    reason: :panic,
    ..,
  }
}

fn three_servers(edit run: Run) -> List<Text> {
  names: List<Text> = ["Ann", "Bo", "Cy"]
  List.filled_by(3, _ => run.choose("server", names) else panic("there are names"))
}

test "the call between two accepted ones is searched" {
  finding = finding_in(investigate(accepting("server", [1, 3]), three_servers))
  expect calls_in(finding) == [("server", 2)]
  expect replay(finding.variations, three_servers) is ["Ann", "Bo" | "Cy", "Ann"]
}

test "a number means whichever call has it in the run at hand" {
  finding = finding_in(investigate(accepting("map", [1]), run => {
    if run.choose("coin", [false, true]) == true { _ = run.listing("map", [7, 8]) }
    run.listing("map", [1, 2])[0]
  }))

  expect finding.variations == [trade("coin", 0, 1), trade("map", 0, 1, call: 2)]
}

test "accepting a call doesn't change what a seed gives the others" {
  expect later_answers(accepting("a", [1]), "a", "a") == later_answers(Options {}, "a", "a")
}

fn two_rows(edit run: Run) -> (Int, Int) {
  (first, second) = (run.fresh_id("rows"), run.fresh_id("rows"))
  expect first != second
  (first, second)
}

test "no call is blamed for taking an accepted call's identifier" {
  expect check(accepting("rows", [2], seed: each(0..20)), run => two_rows(edit run).1) == 2
}

test "two identifiers can't trade places if either call is accepted" {
  options = Options { ..accepting("rows", [each(1, 2)]), runs: 2000 }
  steady = steady_in(investigate(options, run => two_rows(edit run).1 == 1))
  expect not steady.result and steady.varied_sites == ["rows"]
}

test "a finding leaves an accepted call its identifier" {
  finding = finding_in(investigate(accepting("rows", [2], seed: each(0..20)), run => {
    (first, second) = two_rows(edit run)
    first < second
  }))

  expect calls_in(finding) == [("rows", 1)]
  expect replay(finding.variations, two_rows) == (3, 2)
}

test "a short jump is found among many accepted calls that take identifiers" {
  options = accepting("rows", List.filled_by(1000, n => 2 * n + 2), seed: each(0..5))
  finding = finding_in(investigate(options, run => {
    ids = List.filled_by(1000, _ => two_rows(edit run))
    (ids.sum(((_, second)) => second), 1001 < ids[500].0 <= 1101)
  }))

  expect finding.variations == [trade("rows", 0, 2, call: 1001)]
}

test "a survey keeps the accepted calls, and sets a finding's whole site aside" {
  surveyed = survey(accepting("map", [1]), words_and_first)
  expect surveyed.is_complete and surveyed.findings.map(calls_in) == [[("map", 2)]]
  expect surveyed.to_accept == ["map"] and surveyed.needless.is_empty()
}

test "a site is needless if its accepted call is enough" {
  surveyed = survey(Options { ..accepting("map", [1]), accepted: ["map"] }, words_and_sum)
  expect surveyed.is_complete and surveyed.findings.is_empty()
  expect surveyed.needless == ["map"] and surveyed.to_accept.is_empty()
}
