// Finds one accident in a test, for `investigate` and `survey`.

part of shakeout

// A verdict without the result, which can't always be copied. A steady one has the varied sites.
type Outcome = steady(List<Text>) | depends(Accident) | unrepeatable

// A finding, and the sites of its causes, each once.
type Accident { finding: Finding, sites: List<Text> }

// One whole search, given the test's conventional result.
fn find_accident<R: Shown>(options: Options, conventional: R, run_test: RunTest) -> Outcome {
  accepted = Accepted(options.accepted, options.accepted_calls)
  var harness = Harness.prepare(accepted, run_test) else return :unrepeatable

  // For speed, a sort's promise of a weak order is trusted at first. If a change turns out to come
  // from leaving a list unsorted, the search starts again, and only trusts longer sorts.
  loop {
    var varied_sites = Set<Text>()
    var found = search(options.runs, options.seed, plan => {
      trial = harness.explore(plan, run_test)
      for each in trial.journal.variations { varied_sites.add(each.site) }
      trial.culprits()
    }) else return :steady(varied_sites.keys())

    var runs_left = options.max_narrowing_runs, was_cut_short = false
    narrow(edit found, options.runs, options.seed, plan => {
      trial = harness.explore(plan, journal => {
        if runs_left == 0 { fail OutOfRuns {} }
        runs_left -= 1
        run_test(journal)
      })

      trial.culprits()
    }) catch OutOfRuns(_) {
      was_cut_short = true
    }

    careful = harness.explain_doubting_promises(found, run_test)
    if confirmed_change(found, careful) is some(varied) {
      causes = if was_cut_short {
        varied_calls(careful.journal)
      } else {
        blame(careful, tried => harness.explain(tried, run_test))
      }

      if not is_repeatable(found, harness, run_test) { break }
      finding = Finding {
        causes: causes.map(cause => cause.text),
        conventional: "returned {conventional}",
        varied,
        variations: found,
        was_cut_short,
      }

      return :depends(Accident { finding, sites: Set.of(causes.map(cause => cause.site)).keys() })
    }

    larger_size = careful.journal.trust.above
    if not harness.needs_false_promise(found, larger_size, run_test) { break }
    harness.trusted_above = larger_size
  }

  :unrepeatable
}

// Returns how a trial of these variations changed the result, but only if it made them all, and
// left the accepted calls their conventional answers.
fn confirmed_change(variations: [Variation], trial: Trial) -> Text? {
  if variations.is_empty() or not trial.made(variations) { return none }
  if trial.journal.is_spoiled() { none } else { trial.change }
}

// A result that changes at random gets through this many runs each way at most one time in 4^10,
// which is about a million.
const repeat_count = 10

// Whether the result changes in every run with these variations, and in none without them.
fn is_repeatable(variations: [Variation], harness: Harness, run_test: RunTest) -> Bool {
  for _ in 0..repeat_count {
    if harness.replay(variations, run_test).change is none { return false }
  }

  for _ in 0..repeat_count {
    if harness.replay([], run_test).change is not none { return false }
  }

  true
}
