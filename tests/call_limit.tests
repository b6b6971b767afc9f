// The limit of calls, which ends a loop that goes on asking until it gets the answer that it wants.
import shakeout { Options, Run, check, investigate, replay, survey }
import ./helpers { calls_at, calls_in, finding_in, steady_in, trade }

// Returns how many choices it took. It panics where a real loop would fill the memory.
fn connect(edit run: Run) -> Int {
  var count = 1
  while run.choose("server", ["up", "down"]) != "up" {
    count += 1
    if count > 100_000 { panic("the loop doesn't end") }
  }

  count
}

test "a retry loop that doesn't change the result is steady" {
  steady = steady_in(investigate(run => {
    _ = connect(edit run)
    0
  }))

  expect steady.result == 0 and steady.varied_sites == ["server"]
}

test "relying on the first try is narrowed to one retry" {
  finding = finding_in(investigate(connect))
  expect calls_in(finding) == [("server", 1)] and replay(finding.variations, connect) == 2
}

test "relying on three tries is narrowed to three retries" {
  finding = finding_in(investigate(run => connect(edit run) <= 3))
  expect calls_in(finding) == [("server", 1), ("server", 2), ("server", 3)]
}

test "an accepted call ends a retry loop in every run" {
  var most_choices = 0
  steady = steady_in(investigate(Options { accepted_calls: calls_at("server", [3]) }, run => {
    count = connect(edit run)
    most_choices = max(most_choices, count)
    count <= 3
  }))

  expect steady.result and steady.varied_sites == ["server"] and most_choices == 3
}

type Kind = listing | stable_listing | sorted_by | sorted_with | promised_sort | choose | min_by

// Makes one call, and says whether it was varied. No two calls list the same collection.
fn is_varied(edit run: Run, kind: Kind, site: Str, call: Int) -> Bool {
  items = [call, call + 1]
  first = match kind {
    :listing => run.listing(site, items).first()
    :stable_listing => run.stable_listing(site, items).first()
    :sorted_by => run.sorted_by(site, items, _ => 0).first()
    :sorted_with => run.sorted_with(site, items, (_, _) => false).first()
    :promised_sort =>
      run.sorted_with(site, items, (_, _) => false, promises_weak_order: true).first()
    :choose => run.choose(site, items)
    :min_by => run.min_by(site, items, _ => 0)
  }

  first != call
}

type Kinds = List<Kind> where 1 <= it.size <= 3
type Count = Int where 0 <= it <= 20

test "a run is varied for just twice the conventional calls plus 10,000, of any kind or site" (
  kinds: Kinds,
  extra: Count,
) {
  // The conventional run makes these calls, none of which can be varied, and one in the loop.
  unvaried = 3 * extra
  limit = 2 * (unvaried + 1) + 10_000
  var most_calls = 0
  _ = check(Options { runs: 2, accepted: ["accepted"] }, run => {
    for _ in 0..extra {
      _ = run.stable_listing("repeated", [1])
      _ = run.choose("accepted", [1, 2])
      _ = run.fresh_id("accepted")
    }

    var call = unvaried + 1
    while is_varied(edit run, kinds[call % kinds.size], "site {call % 4}", call) {
      expect call <= limit
      call += 1
    }

    most_calls = max(most_calls, call)
    true
  })

  expect most_calls == limit + 1
}

// Narrowing searches "server" again without "key", and so does the search for a needless name.
test "the limit holds while a finding is narrowed, and in each search of a survey" {
  accepted: List<Text> = each([], ["server"])
  surveyed = survey(Options { accepted }, run => {
    has_key = run.choose("key", [false, true]) == true
    connect(edit run) > 1 and has_key
  })

  expect surveyed.is_complete
    and surveyed.to_accept == if accepted.is_empty() { ["key", "server"] } else { accepted }
}

test "answers stay legal past the limit" {
  expect check(Options { runs: 5 }, run => {
    listed = run.stable_listing("set", [1, 2, 3])
    var ids = Set.of([run.fresh_id("id"), run.fresh_id("id")])
    _ = connect(edit run)
    for _ in 0..1000 { ids.add(run.fresh_id("id")) }
    ids.size == 1002 and run.stable_listing("set", [1, 2, 3]) == listed
  })
}

test "a replay has no limit" {
  expect replay(List.filled_by(20_000, at => trade("server", 0, 1, call: at + 1)), connect)
    == 20_001
}
