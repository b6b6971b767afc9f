// Finds one accident in a test, for `investigate` and `survey`.

part of shakeout

// A verdict without the result, which can't always be copied. A steady one has the varied sites.
type Outcome = steady(List<Text>) | depends(Accident) | unrepeatable

// A finding, and the sites of its causes, each once.
type Accident { finding: Finding, sites: List<Text> }

fn Accident.new(
  take suspect: Suspect,
  causes: [Cause],
  take conventional: Text,
  take varied: Text,
) -> Accident {
  Suspect { variations, was_cut_short } = take suspect
  finding = Finding {
    causes: causes.map(cause => cause.text),
    conventional,
    varied,
    variations,
    was_cut_short,
  }

  Accident { finding, sites: Set.of(causes.map(cause => cause.site)).keys() }
}

// One whole search, given the test's conventional result.
fn find_accident<R: Shown>(options: Options, conventional: R, run_test: RunTest) -> Outcome {
  accepted = Accepted(options.accepted, options.accepted_calls)
  var harness = Harness.prepare(accepted, run_test) else return :unrepeatable
  loop {
    match search_round(options, conventional, harness, run_test) {
      :settled(outcome) => return outcome
      :false_promise(size) => harness.trusted_above = size
    }
  }
}

// A round ends with `false_promise` if its change came from unsorting a list of up to that many
// items. The search then starts again, and only trusts longer sorts.
type RoundEnd = settled(Outcome) | false_promise(Size)

// Looks for a change, narrows it, and then confirms it with no promise taken on trust.
fn search_round<R: Shown>(
  options: Options,
  conventional: R,
  harness: Harness,
  run_test: RunTest,
) -> RoundEnd {
  var varied_sites = Set<Text>()
  found = first_change(edit varied_sites, options, harness, run_test)
    else return :settled(:steady(varied_sites.keys()))

  suspect = narrowed(found, options, harness, run_test)
  trial = harness.explain_doubting_promises(suspect.variations, run_test)
  if confirmed_change(suspect.variations, trial) is some(varied) {
    causes = causes_of(suspect, trial, harness, run_test)
    if not is_repeatable(suspect.variations, harness, run_test) { return :settled(:unrepeatable) }
    return :settled(:depends(Accident(suspect, causes, "returned {conventional}", varied)))
  }

  size = trial.journal.trust.above
  if harness.needs_false_promise(suspect.variations, size, run_test) { return :false_promise(size) }
  :settled(:unrepeatable)
}

// Returns the variations of the first run whose result changes, and notes each site that's varied.
fn first_change(
  edit varied_sites: Set<Text>,
  options: Options,
  harness: Harness,
  run_test: RunTest,
) -> List<Variation>? {
  search(options.runs, options.seed, plan => {
    trial = harness.explore(plan, run_test)
    for each in trial.journal.variations { varied_sites.add(each.site) }
    trial.culprits()
  })
}

// Variations that changed the result, and have yet to be confirmed.
type Suspect { variations: List<Variation>, was_cut_short: Bool }

// Narrows a change as far as `max_narrowing_runs` allows.
fn narrowed(
  take found: List<Variation>,
  options: Options,
  harness: Harness,
  run_test: RunTest,
) -> Suspect {
  var variations = take found, runs_left = options.max_narrowing_runs
  narrow(edit variations, options.runs, options.seed, plan => {
    trial = harness.explore(plan, journal => {
      if runs_left == 0 { fail OutOfRuns {} }
      runs_left -= 1
      run_test(journal)
    })

    trial.culprits()
  }) catch OutOfRuns(_) {
    return Suspect { variations, was_cut_short: true }
  }

  Suspect { variations, was_cut_short: false }
}

// Returns how a trial of these variations changed the result, but only if it made them all, and
// left the accepted calls their conventional answers.
fn confirmed_change(variations: [Variation], trial: Trial) -> Text? {
  if variations.is_empty() or not trial.made(variations) { return none }
  if trial.journal.is_spoiled() { none } else { trial.change }
}

// A bystander can only be told among variations that are all needed.
fn causes_of(suspect: Suspect, trial: Trial, harness: Harness, run_test: RunTest) -> List<Cause> {
  if suspect.was_cut_short { return varied_calls(trial.journal) }
  blame(trial, tried => harness.explain(tried, run_test))
}

// A result that changes at random gets through this many runs each way at most one time in 4^10,
// which is about a million.
const repeat_count = 10

// Whether the result changes in every run with these variations, and in none without them.
fn is_repeatable(variations: [Variation], harness: Harness, run_test: RunTest) -> Bool {
  for _ in 0..repeat_count {
    if harness.replay(variations, run_test).change is none { return false }
  }

  for _ in 0..repeat_count {
    if harness.replay([], run_test).change is not none { return false }
  }

  true
}
