// Identifiers whose variation only matters through the number that a later call gets.
import shakeout { Options, Run, check, investigate, replay, survey }
import ./helpers { blamed_in, finding_in, sites_in, trade }

fn is_order_first(edit run: Run) -> Bool {
  for _ in 0..5 { _ = run.fresh_id("log") }
  run.fresh_id("order") < run.fresh_id("payment")
}

test "a survey never lists the site of identifiers that are thrown away" {
  options = Options { seed: each(0..200) }
  surveyed = survey(options, is_order_first)
  expect surveyed.is_complete and surveyed.to_accept is ["order"] | ["order", "payment"]
  expect check(Options { ..options, accepted: surveyed.to_accept }, is_order_first)
  for finding in surveyed.findings { expect not replay(finding.variations, is_order_first) }
}

test "a report names the later call, and the number that it got" {
  finding = finding_in(investigate(Options { runs: 2000, accepted: ["order"] }, is_order_first))
  [varied] = finding.variations else panic("got {finding}")
  expect varied.site == "log" and not replay(finding.variations, is_order_first)
  expect finding.causes == ["payment, call 1: identifier {varied.call} was given in place of 7"]
}

fn is_first_after_log(edit run: Run) -> Bool {
  _ = run.fresh_id("log")
  run.fresh_id("b") == 1
}

test "a bystander is only blamed if narrowing is cut short" {
  options = Options { runs: 2000 }
  narrowed = finding_in(investigate(options, is_first_after_log))
  expect narrowed.causes == ["b, call 1: identifier 1 was given in place of 2"]
  expect sites_in(narrowed) == ["log"]

  hurried =
    finding_in(investigate(Options { ..options, max_narrowing_runs: 0 }, is_first_after_log))
  expect hurried.was_cut_short and blamed_in(hurried).has("log")
}

fn two_ids(edit run: Run) -> (Int, Int) { (run.fresh_id("a"), run.fresh_id("b")) }

test "one variation is blamed on whichever call's number matters" {
  (is_later, site) = each((true, "b"), (false, "a"))
  surveyed = survey(Options { runs: 2000 }, run => {
    (a, b) = two_ids(edit run)
    if is_later { b == 1 } else { a == 2 }
  })

  [finding] = surveyed.findings else panic("got {surveyed}")
  expect finding.variations == [trade("a", 0, 1)] and surveyed.to_accept == [site]
  expect replay(finding.variations, two_ids) == (2, 1)
}

test "a survey goes on searching a bystander's site, and orders its findings by their causes" {
  surveyed = survey(Options { runs: 2000 }, run => {
    _ = run.fresh_id("log")
    order = run.listing("middle", [1, 2])
    (run.fresh_id("b") == 1, run.fresh_id("c") == 1, order)
  })

  expect surveyed.is_complete and surveyed.to_accept == ["middle", "b", "c"]
  expect surveyed.findings.map(sites_in) == [["middle"], ["log"], ["log"]]
}

test "a bystander's site can have an accident of its own" {
  surveyed = survey(Options { runs: 2000 }, run => {
    (a, b) = two_ids(edit run)
    (a < 1000, b == 1)
  })

  expect surveyed.findings.map(finding => finding.causes) == [
    ["a, call 1: identifier 1000 was given in place of 1"],
    ["b, call 1: identifier 1 was given in place of 2"],
  ]
}

test "an earlier call is still blamed if its own number matters too" {
  rule = each(0..4)
  finding = finding_in(investigate(Options { runs: 2000 }, run => {
    (a, b) = two_ids(edit run)
    [a < b, a == b + 1, a == 2 or b == 1, a % 2 == 0 or b == 1][rule]
  }))

  expect finding.causes == ["a, call 1: identifier 2 was given in place of 1"]
}

test "a later call that's thrown away isn't blamed for the number that it got" {
  finding = finding_in(investigate(run => {
    (a, _) = two_ids(edit run)
    a != 1 and run.choose("behind", [false, true]) == true
  }))

  expect blamed_in(finding) == ["a", "behind"]
}

// If "a" gets more than 2, the accepted call is the fourth, and 4 is the first spare number.
test "a bystander is told even if a spare number turns out to be an accepted call's" {
  options = Options { runs: 2000, seed: each(0..5), accepted: ["kept"] }
  finding = finding_in(investigate(options, run => {
    _ = run.fresh_id("log")
    a = run.fresh_id("a")
    if a > 2 { _ = run.fresh_id("log") }
    _ = run.fresh_id("kept")
    a == 1
  }))

  expect blamed_in(finding).all(site => site == "a")
}

test "a cause that two variations share is printed once" {
  finding = finding_in(investigate(Options { runs: 2000, accepted: ["kept"] }, run => {
    first = run.fresh_id("a")
    _ = run.fresh_id("kept")
    run.fresh_id("a") == 1 and first != 3
  }))

  expect finding.variations == [trade("a", 0, 3), trade("a", 0, 1, call: 2)]
  expect "{finding}".lines().filter(line => line.starts_with("  At"))
    == ["  At a, call 2: identifier 1 was given in place of 3."]
}

// A generated test takes these steps. Each part of its result says whether all of that part's
// conditions held. Some steps decide how many calls come after them.
type Site = a | b | c
type Small = Int where 1 <= it <= 4

type Use =
  | ignored
  | is_exactly(Small)
  | is_below(Small)
  | is_below_last
  | is_odd
  | logs_if_odd
  | stops_unless_conventional
  | coin

data Step { site: Site, logs_before: Small?, use: Use, is_first_part: Bool }
type Steps = List<Step> where 1 <= it.size <= 5

// `used` has the start of a true cause for each answer that the test looked at.
data StepsTaken {
  parts: List<Bool> = [true, true],
  used: List<Text> = [],
  calls: Map<Text, Int> = Map(),
  id_count: Int = 0,
}

fn StepsTaken.take_id(edit self, edit run: Run, site: Str, is_used: Bool) -> Int {
  id = run.fresh_id(site)
  @calls.increment(site)
  @id_count += 1
  if is_used {
    @used.push("{site}, call {@calls[site]}: identifier {id} was given")
  }

  id
}

fn take_steps(edit run: Run, steps: [Step]) -> StepsTaken {
  var taken = StepsTaken {}, last = 0
  for step in steps {
    site = step.site.name
    for _ in 0..(step.logs_before else 0) { _ = taken.take_id(edit run, "log", false) }

    var holds = true
    if step.use == :coin {
      taken.calls.increment(site)
      taken.used.push("{site}, call {taken.calls[site]}: true was chosen")
      holds = run.choose(site, [false, true]) == true
    } else {
      id = taken.take_id(edit run, site, step.use != :ignored)
      match step.use {
        :ignored | :coin => continue
        :is_exactly(number) => holds = id == number
        :is_below(number) => holds = id < number
        :is_below_last => holds = id < last
        :is_odd => holds = id % 2 == 1
        :logs_if_odd => if id % 2 == 1 { _ = taken.take_id(edit run, "log", false) }
        :stops_unless_conventional => if id != taken.id_count { return taken }
      }

      last = id
    }

    if not holds {
      taken.parts[if step.is_first_part { 0 } else { 1 }] = false
    }
  }

  taken
}

test "each cause is an answer that the test used, and a survey lists just the causes' sites" (
  steps: Steps,
  accepted_site: Site?,
  seed: Int,
) {
  accepted: List<Text> = if accepted_site is some(site) { [site.name] } else { [] }
  options = Options { runs: 300, seed, accepted, looks_for_needless: false }
  surveyed = survey(options, run => take_steps(edit run, steps).parts)

  var blamed = Set.of(accepted)
  for finding in surveyed.findings {
    replayed = replay(finding.variations, run => take_steps(edit run, steps))
    expect replayed.parts != surveyed.result
    expect finding.was_cut_short
      or finding.causes.all(cause => replayed.used.any(start => cause.starts_with(start)))
    expect not blamed_in(finding).any(site => blamed.has(site))
    blamed.extend(blamed_in(finding))
  }

  expect surveyed.is_complete and surveyed.to_accept == blamed.keys()
  expect check(
    Options { ..options, accepted: surveyed.to_accept },
    run => take_steps(edit run, steps).parts,
  ) == surveyed.result
}
