// Narrowing a change to the sites and calls that it takes.
import shakeout { Options, Run, investigate, replay }
import ./helpers { finding_in, numbers, trade }

// Flips a coin, which by convention comes up false.
fn flip(edit run: Run, site: Str) -> Bool { run.choose(site, [false, true]) == true }

test "the one site that matters is found among many" {
  finding = finding_in(investigate(run => List.filled_by(20, n => flip(edit run, "site {n}"))[13]))
  expect finding.variations == [trade("site 13", 0, 1)] and not finding.was_cut_short
}

test "the one call that matters is found among many, in a few runs" {
  var count = 0
  finding = finding_in(investigate(run => {
    count += 1
    List.filled_by(1000, _ => flip(edit run, "coin"))[617]
  }))

  expect finding.variations == [trade("coin", 0, 1, call: 618)]
  expect count <= 29 + 20  // It takes 20 to repeat the finding.
}

test "more sites than there are runs to spare can be narrowed" {
  finding = finding_in(investigate(Options { max_narrowing_runs: 30 }, run => {
    List.filled_by(1000, n => flip(edit run, "site {n}"))[617]
  }))

  expect finding.variations == [trade("site 617", 0, 1)] and not finding.was_cut_short
}

test "variations that only matter together are all kept" {
  finding = finding_in(investigate(run => {
    flips = ["a", "b", "c", "a", "b", "c"].map(site => flip(edit run, site))
    flips[2] and flips[3]
  }))

  expect finding.variations == [trade("c", 0, 1), trade("a", 0, 1, call: 2)]
}

test "of two separate causes, one is reported" {
  finding = finding_in(investigate(run => (flip(edit run, "a"), flip(edit run, "b"))))
  expect finding.variations == [trade("b", 0, 1)]
  expect finding.varied == "returned (false, true)"
}

test "a site that only a varied run reaches is varied too" {
  finding = finding_in(investigate(run => flip(edit run, "door") and flip(edit run, "behind")))
  expect finding.variations == [trade("door", 0, 1), trade("behind", 0, 1)]
}

fn last_of_many(edit run: Run) -> Bool { List.filled_by(64, _ => flip(edit run, "coin"))[63] }

test "a finding that was cut short says so, and still reproduces" {
  limit = each(0, 1, 3)
  finding = finding_in(investigate(Options { max_narrowing_runs: limit }, last_of_many))
  expect finding.was_cut_short and finding.variations.size == 64 >> limit
  expect replay(finding.variations, last_of_many)
}

// The order of the guests doesn't matter, but it decides which call seats which guest.
fn seat_of_cy(edit run: Run) -> Text {
  var seats = Map<Text, Text>()
  for guest in run.listing("guests", ["ann", "bo", "cy", "di", "ed"]) {
    seats[guest] = run.choose("seat", ["window", "middle", "aisle"]) else panic("there are seats")
  }

  seats["cy"]
}

test "a site isn't blamed for just shifting another site's calls" {
  seed = each(0..20)
  finding = finding_in(investigate(Options { seed }, run => seat_of_cy(edit run) == "middle"))
  expect finding.variations == [trade("seat", 0, 1, call: 3)]
}

fn digit(edit run: Run, site: Str) -> Int {
  run.choose(site, numbers(10)) else panic("there are digits")
}

test "two calls that are both needed are each narrowed" {
  (other_site, other_call) = each(("a", 2), ("b", 1))
  finding =
    finding_in(investigate(run => digit(edit run, "a") >= 3 and digit(edit run, other_site) >= 6))
  expect finding.variations == [trade("a", 0, 3), trade(other_site, 0, 6, call: other_call)]
}

test "a call is narrowed again once a later one is simpler" {
  finding = finding_in(investigate(run => digit(edit run, "a") >= digit(edit run, "b") >= 2))
  expect finding.variations == [trade("a", 0, 2), trade("b", 0, 2)]
}

test "a call is narrowed again once another call is no longer made" {
  finding = finding_in(investigate(run => {
    a = digit(edit run, "a")
    if 5 <= a <= 8 { return true }
    b = digit(edit run, "b")
    (a == 9 and b == 9) or (1 <= a <= 4 and b == 0)
  }))

  expect finding.variations == [trade("a", 0, 1)]
}

test "a variation is dropped once its call is no longer made, even if narrowing stops there" {
  options = Options { max_narrowing_runs: each(0..12) }
  verdict = investigate(options, run => {
    if flip(edit run, "door") { _ = flip(edit run, "behind") }
    flip(edit run, "coin")
  })

  expect verdict is :depends(_)
}
