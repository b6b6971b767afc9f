// Sets up each run that a search makes. After a conventional one, there are three kinds: a run
// explores a plan, explains some variations, or replays them.
import ./accepted { Accepted, Dues }
import ./journal { Journal }
import ./plan { Plan, follow }
import ./retry { until_unspoiled }
import ./trial { Trial }
import ./variation { Variation }

// Runs the test once with this journal.
pub type RunTest = fn(take Journal) -> Trial

// `usual_dues` are the conventional run's. A sort's promise of a weak order is trusted if it has
// more than `trusted_above` items, so at first they all are.
pub type Harness {
  accepted: Accepted,
  usual_dues: Dues,
  call_limit: Int,
  pub trusted_above: Size = 0,
}

// Repeats the conventional run, to learn what the accepted calls are due in it. Returns none if its
// result has already changed.
pub fn Harness.prepare(take accepted: Accepted, run_test: RunTest) -> Harness? {
  usual = run_test(Journal(follow([]), accepted))
  if usual.change is not none { return none }

  // A loop that retries until it gets the conventional answer might never end without this.
  call_limit = 2 * usual.journal.counts.total + 10_000
  Harness { accepted, usual_dues: usual.journal.dues, call_limit }
}

// Tries a plan, to search or to narrow. A plan may vary any call, so only this kind of run has the
// limit of calls, and is made again if it's spoiled.
pub fn Harness.explore<E>(
  self,
  take plan: Plan,
  run_test: fn(take Journal) -> Trial fails E,
) -> Trial fails E {
  until_unspoiled(plan, @accepted, @usual_dues, tried => {
    run_test(Journal(tried, @accepted, trusted_above: @trusted_above, call_limit: @call_limit))
  })
}

// Makes these variations, and puts them into words. The run knows what's accepted, so that its
// caller can tell if it was spoiled.
pub fn Harness.explain(self, variations: [Variation], run_test: RunTest) -> Trial {
  @explain_trusting(@trusted_above, variations, run_test)
}

fn Harness.explain_trusting(
  self,
  above: Size,
  variations: [Variation],
  run_test: RunTest,
) -> Trial {
  run_test(Journal(follow(variations), @accepted, is_explaining: true, trusted_above: above))
}

// Makes these variations again. Like a user's replay, it accepts nothing. It doesn't need to, since
// they come from a run that varied no accepted call, and its callers don't ask if it was spoiled.
pub fn Harness.replay(self, variations: [Variation], run_test: RunTest) -> Trial {
  replay_trusting(@trusted_above, variations, run_test)
}

fn replay_trusting(above: Size, variations: [Variation], run_test: RunTest) -> Trial {
  run_test(Journal(follow(variations), trusted_above: above))
}

// Sorts of up to this many items are cheap to check, so they stop being trusted together.
const short_sort_size = 256

// Like `explain`, but trusts fewer and fewer promises, until no sort is varied on trust or a
// variation doesn't fit. It goes from short sorts to long ones, so that a short one's false promise
// is found cheaply. The size at least doubles, which limits how often a search starts again.
pub fn Harness.explain_doubting_promises(
  self,
  variations: [Variation],
  run_test: RunTest,
) -> Trial {
  var above = max(@trusted_above, short_sort_size)
  loop {
    trial = @explain_trusting(above, variations, run_test)
    if not trial.made(variations) { return trial }
    above = max(trial.journal.trust.shortest_varied else return trial, 2 * above)
  }
}

// Whether these variations fit only while a sort of up to `size` items is trusted. Then they unsort
// it, and its promise is false.
pub fn Harness.needs_false_promise(
  self,
  variations: [Variation],
  size: Size,
  run_test: RunTest,
) -> Bool {
  if size == @trusted_above { return false }
  fits_on_trust = @replay(variations, run_test).made(variations)
  fits_in_doubt = replay_trusting(size, variations, run_test).made(variations)
  fits_on_trust and not fits_in_doubt
}
