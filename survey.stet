// Finds all of a test's accidents, by accepting each one and searching again.

part of shakeout

// `result` is the conventional one. The findings are in the order that the conventional run reaches
// their causes' sites, and no two blame the same site. It `is_complete` if the remaining sites were
// steady.
//
// `needless` has the accepted names that the test is steady without, which only a complete survey
// that looks for them can tell. `to_accept` has the other accepted names, and then the causes'
// sites.
pub data Survey<R> {
  result: R,
  findings: List<Finding>,
  is_complete: Bool,
  needless: List<Text>,
  to_accept: List<Text>,
}

Survey<R> is Shown {
  fn text(self) -> Text {
    count = @findings.size.with_noun("finding", "findings")
    state = if @is_complete { "complete" } else { "incomplete, since it stopped at max_findings" }
    var printed = "The survey has {count}, and is {state}.\n\n"
    for finding in @findings { printed.add("{finding}\n\n") }
    if not @needless.is_empty() {
      printed.add("These names are needless: {as_code(@needless)}\n")
    }

    printed + "To accept from now on: {as_code(@to_accept)}"
  }
}

fn as_code(names: [Text]) -> Text { "[{names.map(name => variation.literal(name)).join(", ")}]" }

// Returns every accident that it can find in a test, up to `max_findings`. A failure in the first
// run is passed on.
pub fn survey<R: Equal + Shown + Owned, E: Shown>(
  options: Options = Options {},
  test_case: fn(edit Run) -> R fails E,
) -> Survey<R> fails E | Unrepeatable {
  var first_run = Run.conventional()
  conventional = test_case(edit first_run)

  given = Set.of(options.accepted).keys()
  var accepted = copy given, accidents = List<Accident>(), is_complete = true
  while accident_beyond(accepted, options, conventional, test_case) is some(accident) {
    if accidents.size == options.max_findings {
      is_complete = false
      break
    }

    accepted.append(accident.sites)
    accidents.push(accident)
  }

  sort_by_first_site(edit accidents, runs.finish(first_run).counts.sites())

  // Each name is tried without the needless ones before it, since two may each hide one accident.
  var to_accept = given + accidents.flat_map(accident => accident.sites), needless = List<Text>()
  if is_complete and options.looks_for_needless {
    for name in given {
      others = to_accept.filter(other => other != name)
      if accident_beyond(others, options, conventional, test_case) is none {
        needless.push(name)
        to_accept = others
      }
    }
  }

  findings = accidents.map(accident => accident.finding)
  Survey { result: conventional, findings, is_complete, needless, to_accept }
}

// Makes just the search that `check` would with these sites accepted. Nothing carries over from an
// earlier one, or a list that's steady here might not be for `check`.
fn accident_beyond<R: Equal + Shown + Owned, E: Shown>(
  accepted: [Text],
  options: Options,
  conventional: R,
  test_case: fn(edit Run) -> R fails E,
) -> Accident? {
  amended = Options { ..options, accepted }
  outcome =
    find_accident(amended, conventional, journal => run_trial(journal, conventional, test_case))
  match outcome {
    :steady(_) => none
    :depends(accident) => accident
    :unrepeatable => fail Unrepeatable {}
  }
}

// An accident goes last if none of its sites was reached, which takes a test that keeps state.
fn sort_by_first_site(edit accidents: [Accident], reached: [Text]) {
  accidents.sort_by(accident => {
    sites = Set.of(accident.sites)
    reached.find_where(site => sites.has(site)) else reached.size
  })
}
