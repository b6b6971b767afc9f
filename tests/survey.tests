import shakeout { Options, Run, Survey, Unrepeatable, replay, survey }
import ./helpers { sites_in, three_accidents, trade }

fn found_sites<R>(surveyed: Survey<R>) -> List<List<Text>> { surveyed.findings.map(sites_in) }

fn bit(edit run: Run, site: Str) -> Int { run.choose(site, [0, 1]) else panic("there are two") }

test "a survey finds each accident, and each one's replay changes only its own part" {
  surveyed = survey(three_accidents)
  expect surveyed.is_complete and surveyed.result == ("Ann,Bo,Cy", 1, "Ann", 6)
  expect found_sites(surveyed) == [["headers"], ["order"], ["server"]]
  expect surveyed.findings.map(finding => replay(finding.variations, three_accidents))
    == [("Bo,Ann,Cy", 1, "Ann", 6), ("Ann,Bo,Cy", 2, "Ann", 6), ("Ann,Bo,Cy", 1, "Bo", 6)]
}

test "a test that asks for nothing has no findings" {
  surveyed = survey(_ => 7)
  expect surveyed.is_complete and surveyed.result == 7 and surveyed.findings.is_empty()
}

fn product(edit run: Run) -> Int { bit(edit run, "a") * bit(edit run, "b") }

test "two sites that only matter together are one finding" {
  expect found_sites(survey(product)) == [["a", "b"]]
}

test "an accident stays hidden if it needs another finding's site" {
  twice = survey(run => (bit(edit run, "a"), bit(edit run, "a")))
  expect twice.is_complete and found_sites(twice) == [["a"]]

  shared = survey(run => bit(edit run, "a") * (bit(edit run, "b") + bit(edit run, "c")))
  expect shared.is_complete and found_sites(shared) == [["a", "c"]]
}

test "findings are in the order that the conventional run first reaches one of their sites" {
  surveyed = survey(run => {
    _ = run.choose("z", [0])
    alone = bit(edit run, "m")
    paired = bit(edit run, "a") * bit(edit run, "z")
    (alone, paired, bit(edit run, "door") == 1 and bit(edit run, "behind") == 1)
  })

  expect found_sites(surveyed) == [["a", "z"], ["m"], ["door", "behind"]]
}

test "a finding goes last if the first run didn't reach it" {
  var count = 0
  surveyed = survey(run => {
    count += 1
    (if count == 1 { 0 } else { bit(edit run, "later") }, bit(edit run, "always"))
  })

  expect found_sites(surveyed) == [["always"], ["later"]]
}

test "a site isn't blamed for taking the identifier of another finding's site" {
  surveyed = survey(run => [run.fresh_id("orders"), run.fresh_id("users")][1])
  expect surveyed.is_complete and found_sites(surveyed) == [["users"]]
}

fn row_names() -> List<Text> { List.filled_by(25, n => "row {n + 1}") }

fn rows(edit run: Run) -> List<Int> { row_names().map(site => bit(edit run, site)) }

test "a survey stops at max_findings, which is 20 by default" {
  (options, size) =
    each((Options {}, 20), (Options { max_findings: 1 }, 1), (Options { max_findings: 24 }, 24))
  surveyed = survey(options, rows)
  expect surveyed.findings.size == size and not surveyed.is_complete
}

test "a survey that just reaches its limit is complete" {
  surveyed = survey(Options { max_findings: 25 }, rows)
  expect surveyed.is_complete and found_sites(surveyed).join([]) == row_names()
  expect surveyed.findings.size == 25
}

test "each finding has its own allowance of runs" {
  surveyed = survey(Options { runs: 1, max_narrowing_runs: 8, max_findings: 25 }, rows)
  expect surveyed.findings.size == 25
    and surveyed.findings.all(finding => not finding.was_cut_short)
}

test "a false promise doesn't make a survey incomplete" {
  surveyed = survey(Options { max_findings: 1 }, run => {
    sorted =
      run.sorted_with("sort", [0, 1, 2], (a, b) => a == 0 and b == 2, promises_weak_order: true)
    (sorted.first_where(n => n != 1) == 0, bit(edit run, "a"))
  })

  expect surveyed.is_complete and found_sites(surveyed) == [["a"]]
}

test "a survey of a test that counts its calls is unrepeatable" {
  var count = 0
  expect survey(_ => replace(edit count, count + 1)) fails Unrepeatable {}
}

data Broken {}

// Surveys a test whose result changes for good after this many runs, and returns how many it made.
fn survey_until_change(options: Options, good_runs: Int, breaks: Bool) -> Int {
  var count = 0
  _ = survey(options, run => {
    count += 1
    if breaks and count > good_runs { fail Broken {} }
    (three_accidents(edit run), count > good_runs)
  })

  count
}

test "a change at any point of a survey makes all of it unrepeatable" {
  options = Options { runs: 2, max_findings: each(1, 20) }
  breaks = each(false, true)
  for good_runs in 1..survey_until_change(options, Int.max_value(), breaks) {
    expect survey_until_change(options, good_runs, breaks) fails Unrepeatable {}
  }
}

test "a failure in a survey's conventional run is passed on" {
  expect survey_until_change(Options {}, 0, true) fails Broken {}
}
