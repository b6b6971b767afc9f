import shakeout { Options, Run, Survey, Unrepeatable, check, replay, survey }
import ./helpers { blamed_in, sites_in, three_accidents }

fn found_sites<R>(surveyed: Survey<R>) -> List<List<Text>> { surveyed.findings.map(sites_in) }

fn bit(edit run: Run, site: Str) -> Int { run.choose(site, [0, 1]) else panic("there are two") }

test "a survey finds each accident, and each one's replay changes only its own part" {
  surveyed = survey(three_accidents)
  expect surveyed.is_complete and surveyed.result == ("Ann,Bo,Cy", 1, "Ann", 6)
  expect found_sites(surveyed) == [["headers"], ["order"], ["server"]]
  expect surveyed.to_accept == ["headers", "order", "server"] and surveyed.needless.is_empty()
  expect surveyed.findings.map(finding => replay(finding.variations, three_accidents))
    == [("Bo,Ann,Cy", 1, "Ann", 6), ("Ann,Bo,Cy", 2, "Ann", 6), ("Ann,Bo,Cy", 1, "Bo", 6)]
}

test "a test that asks for nothing has no findings" {
  surveyed = survey(_ => 7)
  expect surveyed.is_complete and surveyed.result == 7 and surveyed.findings.is_empty()
  expect surveyed.to_accept.is_empty() and surveyed.needless.is_empty()
}

test "needless names are listed once, and left out of the list to accept" {
  surveyed = survey(Options { accepted: ["sum", "server", "Headers", "sum"] }, three_accidents)
  expect surveyed.is_complete and found_sites(surveyed) == [["headers"], ["order"]]
  expect surveyed.needless == ["sum", "Headers"]
  expect surveyed.to_accept == ["server", "headers", "order"]
}

// Returns a survey of a steady test that accepts two unreached names, and how many runs it made.
fn survey_of_sum(looks_for_needless: Bool) -> (Survey<Int>, Int) {
  var count = 0
  surveyed = survey(Options { runs: 7, accepted: ["x", "y", "x"], looks_for_needless }, run => {
    count += 1
    run.listing("a", [1, 2, 3]).sum()
  })

  (surveyed, count)
}

test "looking for needless names takes one more search for each different name" {
  (looking, looking_count) = survey_of_sum(looks_for_needless: true)
  expect looking_count == 25 and looking.needless == ["x", "y"] and looking.to_accept.is_empty()

  (plain, plain_count) = survey_of_sum(looks_for_needless: false)
  expect plain_count == 9 and plain.to_accept == ["x", "y"]
}

test "an incomplete survey calls no name needless" {
  surveyed =
    survey(Options { accepted: ["sum", "server", "sum"], max_findings: 1 }, three_accidents)
  expect not surveyed.is_complete and surveyed.needless.is_empty()
  expect surveyed.to_accept == ["sum", "server", "order"]
}

test "a survey that doesn't look for needless names gets past an accepted accident that panics" {
  names: List<Text> = ["Ann", "Bo", "Cy"]
  headers: List<Text> = ["Host", "Accept"]
  options = Options { accepted: ["legacy", "gone", "legacy"], looks_for_needless: false }
  surveyed = survey(options, run => {
    (names[run.fresh_id("legacy")], run.listing("headers", headers)[0])
  })

  expect surveyed.is_complete and surveyed.result == ("Bo", "Host")
  expect found_sites(surveyed) == [["headers"]] and surveyed.needless.is_empty()
  expect surveyed.to_accept == ["legacy", "gone", "headers"]
}

fn product(edit run: Run) -> Int { bit(edit run, "a") * bit(edit run, "b") }

test "two sites that only matter together are one finding" {
  expect found_sites(survey(product)) == [["a", "b"]]
  expect survey(product).to_accept == ["a", "b"]
}

test "of two names that each hide one accident, only the first is needless" {
  surveyed = survey(Options { accepted: ["b", "a"] }, product)
  expect surveyed.is_complete and surveyed.findings.is_empty()
  expect surveyed.needless == ["b"] and surveyed.to_accept == ["a"]
}

test "a name is needless if a finding's site hides its accident too" {
  surveyed = survey(Options { accepted: ["b"] }, run => (product(edit run), bit(edit run, "a")))
  expect surveyed.needless == ["b"] and surveyed.to_accept == ["a"]
}

test "a site that a finding varies twice is listed once" {
  surveyed = survey(run => bit(edit run, "a") * bit(edit run, "a"))
  expect found_sites(surveyed) == [["a", "a"]] and surveyed.to_accept == ["a"]
}

test "an accident stays hidden if it needs another finding's site" {
  twice = survey(run => (bit(edit run, "a"), bit(edit run, "a")))
  expect twice.is_complete and found_sites(twice) == [["a"]]

  shared = survey(run => bit(edit run, "a") * (bit(edit run, "b") + bit(edit run, "c")))
  expect shared.is_complete and found_sites(shared) == [["a", "c"]]
}

test "findings are in the order that the conventional run first reaches one of their sites" {
  surveyed = survey(run => {
    _ = run.choose("z", [0])
    alone = bit(edit run, "m")
    paired = bit(edit run, "a") * bit(edit run, "z")
    (alone, paired, bit(edit run, "door") == 1 and bit(edit run, "behind") == 1)
  })

  expect found_sites(surveyed) == [["a", "z"], ["m"], ["door", "behind"]]
  expect surveyed.to_accept == ["a", "z", "m", "door", "behind"]
}

test "a finding goes last if the first run didn't reach it" {
  var count = 0
  surveyed = survey(run => {
    count += 1
    (if count == 1 { 0 } else { bit(edit run, "later") }, bit(edit run, "always"))
  })

  expect found_sites(surveyed) == [["always"], ["later"]]
}

test "a site isn't blamed for taking the identifier of another finding's site" {
  surveyed = survey(run => [run.fresh_id("orders"), run.fresh_id("users")][1])
  expect surveyed.is_complete and found_sites(surveyed) == [["users"]]
}

fn row_names() -> List<Text> { List.filled_by(25, n => "row {n + 1}") }

fn rows(edit run: Run) -> List<Int> { row_names().map(site => bit(edit run, site)) }

test "a survey stops at max_findings, which is 20 by default" {
  (options, size) =
    each((Options {}, 20), (Options { max_findings: 1 }, 1), (Options { max_findings: 24 }, 24))
  surveyed = survey(options, rows)
  expect surveyed.findings.size == size and not surveyed.is_complete
}

test "a survey that just reaches its limit is complete" {
  surveyed = survey(Options { max_findings: 25 }, rows)
  expect surveyed.is_complete and surveyed.to_accept == row_names()
  expect found_sites(surveyed) == row_names().map(name => [name].list())
}

test "each finding has its own allowance of runs" {
  surveyed = survey(Options { runs: 1, max_narrowing_runs: 8, max_findings: 25 }, rows)
  expect surveyed.findings.size == 25
    and surveyed.findings.all(finding => not finding.was_cut_short)
}

test "a false promise doesn't make a survey incomplete" {
  surveyed = survey(Options { max_findings: 1 }, run => {
    sorted =
      run.sorted_with("sort", [0, 1, 2], (a, b) => a == 0 and b == 2, promises_weak_order: true)
    (sorted.first_where(n => n != 1) == 0, bit(edit run, "a"))
  })

  expect surveyed.is_complete and found_sites(surveyed) == [["a"]]
}

test "a survey of a test that counts its calls is unrepeatable" {
  var count = 0
  expect survey(_ => replace(edit count, count + 1)) fails Unrepeatable {}
}

data Broken {}

// Surveys a test whose result changes for good after this many runs, and returns how many it made.
fn survey_until_change(options: Options, good_runs: Int, breaks: Bool) -> Int {
  var count = 0
  _ = survey(options, run => {
    count += 1
    if breaks and count > good_runs { fail Broken {} }
    (three_accidents(edit run), count > good_runs)
  })

  count
}

test "a change at any point of a survey makes all of it unrepeatable" {
  options = Options { runs: 2, accepted: ["server", "sum"], max_findings: each(1, 20) }
  breaks = each(false, true)
  for good_runs in 1..survey_until_change(options, Int.max_value(), breaks) {
    expect survey_until_change(options, good_runs, breaks) fails Unrepeatable {}
  }
}

test "a failure in a survey's conventional run is passed on" {
  expect survey_until_change(Options {}, 0, true) fails Broken {}
}

// A generated test makes these calls, and each part of its result says whether all of the calls for
// that part gave odd answers. So parts can share sites, or need several.
type Site = a | b | c | d | e
type Kind = listing | choice | identifier | second_identifier_if_odd
type Part = Int where 0 <= it <= 3
data Call { site: Site, kind: Kind, part: Part? }
type Calls = List<Call> where it.size <= 8
type Sites = List<Site> where it.size <= 3

// `unusual_sites` are those that gave an answer that isn't conventional.
data CallsMade { parts: List<Bool>, unusual_sites: Set<Text> }

fn make_calls(edit run: Run, calls: [Call]) -> CallsMade {
  var parts = List.filled(4, true), unusual_sites = Set<Text>(), id_count = 0
  for call in calls {
    site = call.site.name
    var answer = 0, usual = 0
    match call.kind {
      :listing => answer = run.listing(site, [0, 2, 1, 4])[0]
      :choice => answer = bit(edit run, site)
      :identifier | :second_identifier_if_odd => {
        answer = run.fresh_id(site)
        id_count += 1
        usual = id_count
      }
    }

    if answer != usual { unusual_sites.add(site) }
    if call.part is some(part) and answer % 2 == 0 { parts[part] = false }
    if call.kind == :second_identifier_if_odd and answer % 2 == 1 {
      id_count += 1
      if run.fresh_id(site) != id_count { unusual_sites.add(site) }
    }
  }

  CallsMade { parts, unusual_sites }
}

test "each finding reproduces by itself, and leaves the accepted sites conventional" (
  calls: Calls,
  sites: Sites,
  seed: Int,
) {
  accepted = sites.map(site => "{site.name}")
  options = Options { runs: 20, seed, max_narrowing_runs: each(0, 10_000), accepted }
  surveyed = survey(options, run => make_calls(edit run, calls).parts)
  expect surveyed.is_complete
    and surveyed.result == replay([], run => make_calls(edit run, calls).parts)

  var taken = Set.of(accepted)
  for finding in surveyed.findings {
    replayed = replay(finding.variations, run => make_calls(edit run, calls))
    expect replayed.parts != surveyed.result and finding.varied == "returned {replayed.parts}"
    expect not accepted.any(site => replayed.unusual_sites.has(site))
    expect not blamed_in(finding).any(site => taken.has(site))
    expect not sites_in(finding).any(site => accepted.has(site))
    taken.extend(blamed_in(finding))
  }
}

// With few runs, accidents are often missed, and then any difference between two searches shows.
test "a test is steady with just the list that its survey gave" (
  calls: Calls,
  sites: Sites,
  seed: Int,
) {
  accepted = sites.map(site => "{site.name}")
  options = Options { runs: each(2, 3, 20), seed, accepted, looks_for_needless: each(true, false) }
  surveyed = survey(options, run => make_calls(edit run, calls).parts)
  expect surveyed.is_complete and Set.of(surveyed.to_accept).size == surveyed.to_accept.size
  expect check(
    Options { ..options, accepted: surveyed.to_accept },
    run => make_calls(edit run, calls).parts,
  ) == surveyed.result
  for name in options.accepted {
    expect surveyed.needless.has(name) != surveyed.to_accept.has(name)
  }
}

test "without looking for needless names, no accepted site is varied, and the rest is the same" (
  calls: Calls,
  sites: Sites,
  seed: Int,
) {
  accepted = sites.map(site => "{site.name}")
  options = Options { runs: 10, seed, accepted, max_findings: each(1, 20) }
  surveyed = survey(Options { ..options, looks_for_needless: false }, run => {
    for site in accepted { expect run.listing(site, [1, 2, 3]) == [1, 2, 3] }
    make_calls(edit run, calls).parts
  })

  looking = survey(options, run => {
    for site in accepted { _ = run.listing(site, [1, 2, 3]) }
    make_calls(edit run, calls).parts
  })

  expect surveyed.findings == looking.findings and surveyed.is_complete == looking.is_complete
  expect surveyed.needless.is_empty()
  expect surveyed.to_accept
    == Set.of(accepted).keys() + looking.to_accept.filter(site => not accepted.has(site))
}
