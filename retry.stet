// A run is spoiled if it gives an accepted call's identifier to another call, or varies a stable
// collection that an accepted call then lists. Among many such calls nearly every random run does,
// so skipping those would leave nothing searched.
import ./accepted { Accepted, Dues }
import ./plan { Plan }
import ./site_call { SiteCall }
import ./trial { Trial }

// Tries a plan, and while its run is spoiled, tries it again without the variations that could
// spoil it. What the accepted calls are due depends on the run, so each retry is a guess. `usual`
// is what they were due in the conventional run.
pub fn until_unspoiled<E>(
  take plan: Plan,
  accepted: Accepted,
  usual: Dues,
  attempt: fn(take Plan) -> Trial fails E,
) -> Trial fails E {
  if accepted.is_empty() { return attempt(plan) }  // This saves copying the plan.

  until_orders_are_kept(plan, usual.orders, tried => {
    until_ids_are_kept(tried, usual.ids, attempt)
  })
}

// Leaves conventional the stable listings that accepted calls repeat. Restoring one can renumber
// the calls after it, so only a run's first spoiler is sure. The others are a guess, which saves
// making a run for each, and so are the usual ones, since a test may stop at its first wrong order.
fn until_orders_are_kept<E>(
  plan: Plan,
  usual_orders: Set<SiteCall>,
  attempt: fn(Plan) -> Trial fails E,
) -> Trial fails E {
  var trial = attempt(plan)
  if not trial.journal.dues.lost_an_order { return trial }

  // Each pass adds a spoiler, which comes before an accepted call, or else shrinks the guess.
  var spoilers = Set<SiteCall>(), guess = copy usual_orders
  loop {
    due = trial.journal.dues.orders
    if trial.journal.variations.first_where(each => due.has(each.site_call())) is some(first) {
      spoilers.add(first.site_call())
      guess.add_all(due)
    } else {
      // A wrong guess may have kept some other call from being varied.
      if guess.all(call => due.has(call) or spoilers.has(call)) { return trial }
      guess = guess.intersection(due)
    }

    trial = attempt(:except_at(spoilers.union(guess), plan))
  }
}

// Drops the jumps that could take an accepted call's identifier. The first guess is `usual_ids`.
fn until_ids_are_kept<E>(
  plan: Plan,
  usual_ids: [Int],
  attempt: fn(take Plan) -> Trial fails E,
) -> Trial fails E {
  // Nothing is spared at first, so that a wrong guess can't rule out a good run.
  var trial = attempt(plan)
  if trial.journal.dues.lost_an_id { trial = attempt(:sparing(Set.of(usual_ids), plan)) }

  // Another variation may have changed how many identifiers come before the accepted ones.
  if trial.journal.dues.lost_an_id {
    trial = attempt(:sparing(Set.of(trial.journal.dues.ids), plan))
  }

  // If the identifiers themselves change that, only a jump past them all is safe. This at least
  // doubles what's spared each time.
  while trial.journal.dues.lost_an_id {
    last = trial.journal.dues.ids.last() else panic("a spoiled run was due an identifier")
    trial = attempt(:sparing(Set.of(List.filled_by(2 * last, at => at + 1)), plan))
  }

  trial
}
