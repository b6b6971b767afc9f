// Varies what a contract leaves unspecified, such as iteration order and tie-breaking, and
// pinpoints the unpromised behavior that a test depends on.

pub module

import ./plan { Plan }
import ./run as runs
import ./variation

pub type Run = runs.Run
pub type Swap = variation.Swap
pub type Variation = variation.Variation

// A replay couldn't make this variation. The test never made that call, or the swaps would have
// made its answer illegal.
pub data UnusedVariation { variation: Variation }

UnusedVariation is Shown {
  fn text(self) -> Text { "the test has no answer that fits {@variation}" }
}

// Runs a test once with these variations and everything else conventional, and returns its result.
// It fails if the test returns without using them all, so that variations which have gone out of
// date can't pass for a fix.
pub fn replay<R: Owned, E>(variations: [Variation], test_case: fn(edit Run) -> R fails E) -> R
    fails E | UnusedVariation {
  var run = runs.start(Plan.following(variations))
  outcome = test_case(edit run)
  made = Set.of(runs.variations_made(run))
  if variations.first_where(each => not made.has(each)) is some(unused) {
    fail UnusedVariation { variation: unused }
  }

  outcome
}
