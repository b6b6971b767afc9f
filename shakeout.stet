// Varies what a contract leaves unspecified, such as iteration order and tie-breaking, and
// pinpoints the unpromised behavior that a test depends on.

pub module

part accident, survey

import ./accepted { Accepted }
import ./blame { Cause, blame, varied_calls }
import ./harness { Harness, RunTest }
import ./journal { Journal }
import ./narrow { OutOfRuns, narrow }
import ./plan { follow }
import ./run as runs
import ./search { search }
import ./site_call
import ./trial { Trial, run_trial }
import ./variation

pub type AcceptedCall = site_call.AcceptedCall
pub type Run = runs.Run
pub type Swap = variation.Swap
pub type Variation = variation.Variation

// `runs` is how many times to vary the test before deciding that it's steady, and
// `max_narrowing_runs` is how many more it may take to narrow a change. The same seed makes the
// same runs. The sites that are named in `accepted` aren't varied, except by a survey that
// `looks_for_needless` names, and the `accepted_calls` never are. A survey stops at `max_findings`.
pub data Options {
  runs: Int = 100,
  seed: Int = 0,
  max_narrowing_runs: Size = 10_000,
  accepted: List<Text> = [],
  accepted_calls: List<AcceptedCall> = [],
  max_findings: Int = 20,
  looks_for_needless: Bool = true,
} where runs >= 1, max_findings >= 1

// `unrepeatable` means that the result changed even with the same answers, so the test depends on
// something that it doesn't ask the Run for.
pub type Verdict<R> = steady(Steady<R>) | depends(Finding) | unrepeatable

// Every run had this result. A site is missing from `varied_sites` if it was never reached, or
// never had two items to choose from.
pub data Steady<R> { result: R, varied_sites: List<Text> }

// Variations that change a test's result, and what the test did without them and with them. Each
// of them is needed, unless `was_cut_short` says that narrowing reached `max_narrowing_runs`.
// `causes` has each one in words. If varying an identifier only matters through the number that a
// later call gets, its cause names that call, so two variations can have the same cause.
pub data Finding {
  causes: List<Text>,
  conventional: Text,
  varied: Text,
  variations: List<Variation>,
  was_cut_short: Bool,
}

Finding is Shown {
  fn text(self) -> Text {
    var lines: List<Text> = ["The result depends on behavior that isn't promised."]
    for cause in Set.of(@causes) { lines.push("  At {cause}.") }
    if @was_cut_short {
      lines.push("Narrowing stopped at max_narrowing_runs, so some of that may not matter.")
    }

    lines.push("Conventionally, the test {@conventional}.")
    lines.push("With that varied, it {@varied}.")
    lines.push("To replay it: {@variations}")
    lines.join("\n")
  }
}

// A test's result changed even though it got the same answers.
pub data Unrepeatable {}

Unrepeatable is Shown {
  fn text(self) -> Text {
    "the test's result changes even when it gets the same answers"
  }
}

// Returns a test's result if it's the same under every variation that's tried, and otherwise fails
// with what the result depends on.
pub fn check<R: Equal + Shown + Owned, E: Shown>(
  options: Options = Options {},
  test_case: fn(edit Run) -> R fails E,
) -> R fails E | Finding | Unrepeatable {
  match investigate(options, test_case) {
    :steady(steady) => take steady.result
    :depends(finding) => fail finding
    :unrepeatable => fail Unrepeatable {}
  }
}

// Runs a test with conventional answers and then with other legal ones, and says whether its result
// changes. A failure in the first run is passed on, and in a varied run it counts as a change.
pub fn investigate<R: Equal + Shown + Owned, E: Shown>(
  options: Options = Options {},
  test_case: fn(edit Run) -> R fails E,
) -> Verdict<R> fails E {
  var first_run = Run.conventional()
  conventional = test_case(edit first_run)
  outcome =
    find_accident(options, conventional, journal => run_trial(journal, conventional, test_case))
  match outcome {
    :steady(varied_sites) => :steady(Steady { result: conventional, varied_sites })
    :depends(accident) => :depends(accident.finding)
    :unrepeatable => :unrepeatable
  }
}

// A replay couldn't make this variation. The test never made that call, or the swaps would have
// made its answer illegal.
pub data UnusedVariation { variation: Variation }

UnusedVariation is Shown {
  fn text(self) -> Text { "the test has no answer that fits {@variation}" }
}

// Runs a test once with these variations and everything else conventional, and returns its result.
// It fails if the test returns without using them all, so that variations which have gone out of
// date can't pass for a fix.
pub fn replay<R: Owned, E>(variations: [Variation], test_case: fn(edit Run) -> R fails E) -> R
    fails E | UnusedVariation {
  var run = runs.start(Journal(follow(variations), trusted_above: Size.largest()))
  outcome = test_case(edit run)
  made = Set.of(runs.finish(run).variations)
  if variations.first_where(each => not made.has(each)) is some(unused) {
    fail UnusedVariation { variation: unused }
  }

  outcome
}
