// Runs a test under a plan, and compares the outcome with the conventional result.
import ./ids { GivenId }
import ./journal { Journal }
import ./likeness { is_same_result }
import ./run as runs { Run }
import ./variation { Variation }

// `change` describes the outcome, if it wasn't the conventional result.
pub data Trial { journal: Journal, change: Text? }

pub fn run_trial<R: Equal + Shown + Owned, E: Shown>(
  take journal: Journal,
  conventional: R,
  test_case: fn(edit Run) -> R fails E,
) -> Trial {
  var run = runs.start(journal)
  change = difference(test_case(edit run), conventional) catch failure { "failed with {failure}" }
  Trial { journal: runs.finish(run), change }
}

fn difference<R: Equal + Shown>(outcome: R, conventional: R) -> Text? {
  if is_same_result(outcome, conventional) { none } else { "returned {outcome}" }
}

// Whether it made just these variations.
pub fn Trial.made(self, variations: [Variation]) -> Bool { @journal.variations == variations }

// Returns the variations that were made, if the result changed.
pub fn Trial.culprits(take self) -> List<Variation>? {
  if @change is none { none } else { @journal.variations }
}

// The identifiers that were given out, if the trial was explained.
pub fn Trial.given_ids(self) -> [GivenId] { @journal.explainer.given_ids }
