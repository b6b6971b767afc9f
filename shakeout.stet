// Varies what a contract leaves unspecified, such as iteration order and tie-breaking, and
// pinpoints the unpromised behavior that a test depends on.

pub module

part survey

import ./accepted { Accepted }
import ./blame { blame, varied_calls }
import ./journal { Journal }
import ./narrow { OutOfRuns, narrow }
import ./plan { follow }
import ./retry { until_unspoiled }
import ./run as runs
import ./search { search }
import ./site_call
import ./trial { Trial, run_trial }
import ./variation

pub type AcceptedCall = site_call.AcceptedCall
pub type Run = runs.Run
pub type Swap = variation.Swap
pub type Variation = variation.Variation

// `runs` is how many times to vary the test before deciding that it's steady, and
// `max_narrowing_runs` is how many more it may take to narrow a change. The same seed makes the
// same runs. The sites that are named in `accepted` aren't varied, except by a survey that
// `looks_for_needless` names, and the `accepted_calls` never are. A survey stops at `max_findings`.
pub data Options {
  runs: Int = 100,
  seed: Int = 0,
  max_narrowing_runs: Size = 10_000,
  accepted: List<Text> = [],
  accepted_calls: List<AcceptedCall> = [],
  max_findings: Int = 20,
  looks_for_needless: Bool = true,
} where runs >= 1, max_findings >= 1

// `unrepeatable` means that the result changed even with the same answers, so the test depends on
// something that it doesn't ask the Run for.
pub type Verdict<R> = steady(Steady<R>) | depends(Finding) | unrepeatable

// Every run had this result. A site is missing from `varied_sites` if it was never reached, or
// never had two items to choose from.
pub data Steady<R> { result: R, varied_sites: List<Text> }

// Variations that change a test's result, and what the test did without them and with them. Each
// of them is needed, unless `was_cut_short` says that narrowing reached `max_narrowing_runs`.
// `causes` has each one in words. If varying an identifier only matters through the number that a
// later call gets, its cause names that call, so two variations can have the same cause.
pub data Finding {
  causes: List<Text>,
  conventional: Text,
  varied: Text,
  variations: List<Variation>,
  was_cut_short: Bool,
}

Finding is Shown {
  fn text(self) -> Text {
    var lines: List<Text> = ["The result depends on behavior that isn't promised."]
    for cause in Set.of(@causes) { lines.push("  At {cause}.") }
    if @was_cut_short {
      lines.push("Narrowing stopped at max_narrowing_runs, so some of that may not matter.")
    }

    lines.push("Conventionally, the test {@conventional}.")
    lines.push("With that varied, it {@varied}.")
    lines.push("To replay it: {@variations}")
    lines.join("\n")
  }
}

// A test's result changed even though it got the same answers.
pub data Unrepeatable {}

Unrepeatable is Shown {
  fn text(self) -> Text {
    "the test's result changes even when it gets the same answers"
  }
}

// Returns a test's result if it's the same under every variation that's tried, and otherwise fails
// with what the result depends on.
pub fn check<R: Equal + Shown + Owned, E: Shown>(
  options: Options = Options {},
  test_case: fn(edit Run) -> R fails E,
) -> R fails E | Finding | Unrepeatable {
  match investigate(options, test_case) {
    :steady(steady) => take steady.result
    :depends(finding) => fail finding
    :unrepeatable => fail Unrepeatable {}
  }
}

// Runs a test with conventional answers and then with other legal ones, and says whether its result
// changes. A failure in the first run is passed on, and in a varied run it counts as a change.
pub fn investigate<R: Equal + Shown + Owned, E: Shown>(
  options: Options = Options {},
  test_case: fn(edit Run) -> R fails E,
) -> Verdict<R> fails E {
  var first_run = Run.conventional()
  conventional = test_case(edit first_run)
  match find_accident(options, conventional, test_case) {
    :steady(varied_sites) => :steady(Steady { result: conventional, varied_sites })
    :depends(accident) => :depends(accident.finding)
    :unrepeatable => :unrepeatable
  }
}

// A verdict without the result, which can't always be copied. A steady one has the varied sites.
type Outcome = steady(List<Text>) | depends(Accident) | unrepeatable

// A finding, and the sites of its causes, each once.
type Accident { finding: Finding, sites: List<Text> }

// One whole search, given the test's conventional result.
fn find_accident<R: Equal + Shown + Owned, E: Shown>(
  options: Options,
  conventional: R,
  test_case: fn(edit Run) -> R fails E,
) -> Outcome {
  accepted = Accepted(options.accepted, options.accepted_calls)
  repeat = run_trial(Journal(follow([]), accepted), conventional, test_case)
  if repeat.change is not none { return :unrepeatable }
  usual = repeat.journal.dues

  // A loop that retries until it gets the conventional answer might never end without this.
  call_limit = 2 * repeat.journal.counts.total + 10_000

  // For speed, a sort's promise of a weak order is trusted at first. If a change turns out to come
  // from leaving a list unsorted, the search starts again, and only trusts longer sorts.
  var trusted_above: Size = 0
  loop {
    var varied_sites = Set<Text>()
    var found = search(options.runs, options.seed, plan => {
      trial = until_unspoiled(plan, accepted, usual, tried => {
        journal = Journal(tried, accepted, trusted_above: trusted_above, call_limit: call_limit)
        run_trial(journal, conventional, test_case)
      })

      for each in trial.journal.variations { varied_sites.add(each.site) }
      trial.culprits()
    }) else return :steady(varied_sites.keys())

    var runs_left = options.max_narrowing_runs, was_cut_short = false
    narrow(edit found, options.runs, options.seed, plan => {
      trial = until_unspoiled(plan, accepted, usual, tried => {
        if runs_left == 0 { fail OutOfRuns {} }
        runs_left -= 1
        journal = Journal(tried, accepted, trusted_above: trusted_above, call_limit: call_limit)
        run_trial(journal, conventional, test_case)
      })

      trial.culprits()
    }) catch OutOfRuns(_) {
      was_cut_short = true
    }

    careful = run_with_care(found, trusted_above, accepted, conventional, test_case)
    if confirmed_change(found, careful) is some(varied) {
      causes = if was_cut_short {
        varied_calls(careful.journal)
      } else {
        blame(careful, tried => {
          journal =
            Journal(follow(tried), accepted, is_explaining: true, trusted_above: trusted_above)
          run_trial(journal, conventional, test_case)
        })
      }

      if not is_repeatable(found, trusted_above, conventional, test_case) { break }
      finding = Finding {
        causes: causes.map(cause => cause.text),
        conventional: "returned {conventional}",
        varied,
        variations: found,
        was_cut_short,
      }

      return :depends(Accident { finding, sites: Set.of(causes.map(cause => cause.site)).keys() })
    }

    larger_size = careful.journal.trust.above
    if not unsorts(found, trusted_above, larger_size, conventional, test_case) { break }
    trusted_above = larger_size
  }

  :unrepeatable
}

// Sorts of up to this many items are cheap to check, so they stop being trusted together.
const short_sort_size = 256

// Runs these variations, and checks every sort that they vary, unless one of them doesn't fit. It
// goes from short sorts to long ones, so that a short one's false promise is found cheaply. The
// size at least doubles, which limits how often a search starts again.
fn run_with_care<R: Equal + Shown + Owned, E: Shown>(
  variations: [Variation],
  searched_size: Size,
  accepted: Accepted,
  conventional: R,
  test_case: fn(edit Run) -> R fails E,
) -> Trial {
  var trusted_above = max(searched_size, short_sort_size)
  loop {
    journal =
      Journal(follow(variations), accepted, is_explaining: true, trusted_above: trusted_above)
    trial = run_trial(journal, conventional, test_case)
    if trial.journal.variations != variations { return trial }
    trusted_above = max(trial.journal.trust.shortest_varied else return trial, 2 * trusted_above)
  }
}

// Whether these variations fit if sorts are checked up to one size, but not up to a larger one.
fn unsorts<R: Equal + Shown + Owned, E: Shown>(
  variations: [Variation],
  size: Size,
  larger_size: Size,
  conventional: R,
  test_case: fn(edit Run) -> R fails E,
) -> Bool {
  if larger_size == size { return false }
  fits = [size, larger_size].map(trusted_above => {
    journal = Journal(follow(variations), trusted_above: trusted_above)
    run_trial(journal, conventional, test_case).journal.variations == variations
  })

  fits == [true, false]
}

// Returns how a trial of these variations changed the result, but only if it made them all, and
// left the accepted calls their conventional answers.
fn confirmed_change(variations: [Variation], trial: Trial) -> Text? {
  if variations.is_empty() or trial.journal.variations != variations { return none }
  if trial.journal.is_spoiled() { none } else { trial.change }
}

// A result that changes at random gets through this many runs each way at most one time in 4^10,
// which is about a million.
const repeat_count = 10

// Whether the result changes in every run with these variations, and in none without them.
fn is_repeatable<R: Equal + Shown + Owned, E: Shown>(
  variations: [Variation],
  trusted_above: Size,
  conventional: R,
  test_case: fn(edit Run) -> R fails E,
) -> Bool {
  for _ in 0..repeat_count {
    journal = Journal(follow(variations), trusted_above: trusted_above)
    if run_trial(journal, conventional, test_case).change is none { return false }
  }

  for _ in 0..repeat_count {
    if run_trial(Journal(follow([])), conventional, test_case).change is not none { return false }
  }

  true
}

// A replay couldn't make this variation. The test never made that call, or the swaps would have
// made its answer illegal.
pub data UnusedVariation { variation: Variation }

UnusedVariation is Shown {
  fn text(self) -> Text { "the test has no answer that fits {@variation}" }
}

// Runs a test once with these variations and everything else conventional, and returns its result.
// It fails if the test returns without using them all, so that variations which have gone out of
// date can't pass for a fix.
pub fn replay<R: Owned, E>(variations: [Variation], test_case: fn(edit Run) -> R fails E) -> R
    fails E | UnusedVariation {
  var run = runs.start(Journal(follow(variations), trusted_above: Size.largest()))
  outcome = test_case(edit run)
  made = Set.of(runs.finish(run).variations)
  if variations.first_where(each => not made.has(each)) is some(unused) {
    fail UnusedVariation { variation: unused }
  }

  outcome
}
