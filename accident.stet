// Finds one accident in a test, for `investigate` and `survey`.

part of shakeout

// A verdict without the result, which can't always be copied. A steady one has the varied sites.
type Outcome = steady(List<Text>) | depends(Accident) | unrepeatable

// A finding, and the sites of its causes, each once.
type Accident { finding: Finding, sites: List<Text> }

// One whole search, given the test's conventional result.
fn find_accident<R: Equal + Shown + Owned, E: Shown>(
  options: Options,
  conventional: R,
  test_case: fn(edit Run) -> R fails E,
) -> Outcome {
  accepted = Accepted(options.accepted, options.accepted_calls)
  repeat = run_trial(Journal(follow([]), accepted), conventional, test_case)
  if repeat.change is not none { return :unrepeatable }
  usual = repeat.journal.dues

  // A loop that retries until it gets the conventional answer might never end without this.
  call_limit = 2 * repeat.journal.counts.total + 10_000

  // For speed, a sort's promise of a weak order is trusted at first. If a change turns out to come
  // from leaving a list unsorted, the search starts again, and only trusts longer sorts.
  var trusted_above: Size = 0
  loop {
    var varied_sites = Set<Text>()
    var found = search(options.runs, options.seed, plan => {
      trial = until_unspoiled(plan, accepted, usual, tried => {
        journal = Journal(tried, accepted, trusted_above: trusted_above, call_limit: call_limit)
        run_trial(journal, conventional, test_case)
      })

      for each in trial.journal.variations { varied_sites.add(each.site) }
      trial.culprits()
    }) else return :steady(varied_sites.keys())

    var runs_left = options.max_narrowing_runs, was_cut_short = false
    narrow(edit found, options.runs, options.seed, plan => {
      trial = until_unspoiled(plan, accepted, usual, tried => {
        if runs_left == 0 { fail OutOfRuns {} }
        runs_left -= 1
        journal = Journal(tried, accepted, trusted_above: trusted_above, call_limit: call_limit)
        run_trial(journal, conventional, test_case)
      })

      trial.culprits()
    }) catch OutOfRuns(_) {
      was_cut_short = true
    }

    careful = run_with_care(found, trusted_above, accepted, conventional, test_case)
    if confirmed_change(found, careful) is some(varied) {
      causes = if was_cut_short {
        varied_calls(careful.journal)
      } else {
        blame(careful, tried => {
          journal =
            Journal(follow(tried), accepted, is_explaining: true, trusted_above: trusted_above)
          run_trial(journal, conventional, test_case)
        })
      }

      if not is_repeatable(found, trusted_above, conventional, test_case) { break }
      finding = Finding {
        causes: causes.map(cause => cause.text),
        conventional: "returned {conventional}",
        varied,
        variations: found,
        was_cut_short,
      }

      return :depends(Accident { finding, sites: Set.of(causes.map(cause => cause.site)).keys() })
    }

    larger_size = careful.journal.trust.above
    if not unsorts(found, trusted_above, larger_size, conventional, test_case) { break }
    trusted_above = larger_size
  }

  :unrepeatable
}

// Sorts of up to this many items are cheap to check, so they stop being trusted together.
const short_sort_size = 256

// Runs these variations, and checks every sort that they vary, unless one of them doesn't fit. It
// goes from short sorts to long ones, so that a short one's false promise is found cheaply. The
// size at least doubles, which limits how often a search starts again.
fn run_with_care<R: Equal + Shown + Owned, E: Shown>(
  variations: [Variation],
  searched_size: Size,
  accepted: Accepted,
  conventional: R,
  test_case: fn(edit Run) -> R fails E,
) -> Trial {
  var trusted_above = max(searched_size, short_sort_size)
  loop {
    journal =
      Journal(follow(variations), accepted, is_explaining: true, trusted_above: trusted_above)
    trial = run_trial(journal, conventional, test_case)
    if trial.journal.variations != variations { return trial }
    trusted_above = max(trial.journal.trust.shortest_varied else return trial, 2 * trusted_above)
  }
}

// Whether these variations fit if sorts are checked up to one size, but not up to a larger one.
fn unsorts<R: Equal + Shown + Owned, E: Shown>(
  variations: [Variation],
  size: Size,
  larger_size: Size,
  conventional: R,
  test_case: fn(edit Run) -> R fails E,
) -> Bool {
  if larger_size == size { return false }
  fits = [size, larger_size].map(trusted_above => {
    journal = Journal(follow(variations), trusted_above: trusted_above)
    run_trial(journal, conventional, test_case).journal.variations == variations
  })

  fits == [true, false]
}

// Returns how a trial of these variations changed the result, but only if it made them all, and
// left the accepted calls their conventional answers.
fn confirmed_change(variations: [Variation], trial: Trial) -> Text? {
  if variations.is_empty() or trial.journal.variations != variations { return none }
  if trial.journal.is_spoiled() { none } else { trial.change }
}

// A result that changes at random gets through this many runs each way at most one time in 4^10,
// which is about a million.
const repeat_count = 10

// Whether the result changes in every run with these variations, and in none without them.
fn is_repeatable<R: Equal + Shown + Owned, E: Shown>(
  variations: [Variation],
  trusted_above: Size,
  conventional: R,
  test_case: fn(edit Run) -> R fails E,
) -> Bool {
  for _ in 0..repeat_count {
    journal = Journal(follow(variations), trusted_above: trusted_above)
    if run_trial(journal, conventional, test_case).change is none { return false }
  }

  for _ in 0..repeat_count {
    if run_trial(Journal(follow([])), conventional, test_case).change is not none { return false }
  }

  true
}
