// Finds all of a test's accidents, by accepting each one and searching again.

part of shakeout

// `result` is the conventional one. The findings are in the order that the conventional run reaches
// their sites, and no two share a site. It `is_complete` if the remaining sites were steady.
//
// `needless` has the accepted names that the test is steady without, which only a complete survey
// that looks for them can tell. `to_accept` has the other accepted names, and then the findings'
// sites.
pub data Survey<R> {
  result: R,
  findings: List<Finding>,
  is_complete: Bool,
  needless: List<Text>,
  to_accept: List<Text>,
}

Survey<R> is Shown {
  fn text(self) -> Text {
    count = @findings.size.with_noun("finding", "findings")
    state = if @is_complete { "complete" } else { "incomplete, since it stopped at max_findings" }
    var printed = "The survey has {count}, and is {state}.\n\n"
    for finding in @findings { printed.add("{finding}\n\n") }
    if not @needless.is_empty() {
      printed.add("These names are needless: {as_code(@needless)}\n")
    }

    printed + "To accept from now on: {as_code(@to_accept)}"
  }
}

fn as_code(names: [Text]) -> Text { "[{names.map(name => variation.literal(name)).join(", ")}]" }

// Returns every accident that it can find in a test, up to `max_findings`. A failure in the first
// run is passed on.
pub fn survey<R: Equal + Shown + Owned, E: Shown>(
  options: Options = Options {},
  test_case: fn(edit Run) -> R fails E,
) -> Survey<R> fails E | Unrepeatable {
  var first_run = Run.conventional()
  conventional = test_case(edit first_run)

  given = Set.of(options.accepted).keys()
  var accepted = copy given, findings = List<Finding>(), is_complete = true
  while finding_beyond(accepted, options, conventional, test_case) is some(finding) {
    if findings.size == options.max_findings {
      is_complete = false
      break
    }

    accepted.append(sites_in(finding))
    findings.push(finding)
  }

  sort_by_first_site(edit findings, runs.finish(first_run).sites())

  // Each name is tried without the needless ones before it, since two may each hide one accident.
  var to_accept = given + findings.flat_map(sites_in), needless = List<Text>()
  if is_complete and options.looks_for_needless {
    for name in given {
      others = to_accept.filter(other => other != name)
      if finding_beyond(others, options, conventional, test_case) is none {
        needless.push(name)
        to_accept = others
      }
    }
  }

  Survey { result: conventional, findings, is_complete, needless, to_accept }
}

// Makes just the search that `check` would with these sites accepted. Nothing carries over from an
// earlier one, or a list that's steady here might not be for `check`.
fn finding_beyond<R: Equal + Shown + Owned, E: Shown>(
  accepted: [Text],
  options: Options,
  conventional: R,
  test_case: fn(edit Run) -> R fails E,
) -> Finding? {
  match find_accident(Options { ..options, accepted }, conventional, test_case) {
    :steady(_) => none
    :depends(finding) => finding
    :unrepeatable => fail Unrepeatable {}
  }
}

fn sites_in(finding: Finding) -> List<Text> { sites_of(finding.variations).keys() }

// A finding goes last if none of its sites was reached, which takes a test that keeps state.
fn sort_by_first_site(edit findings: [Finding], reached: [Text]) {
  findings.sort_by(finding => {
    sites = sites_of(finding.variations)
    reached.find_where(site => sites.has(site)) else reached.size
  })
}
