// A run is spoiled if it gives an accepted call's identifier to another call. Among many accepted
// identifiers nearly every random run does, so skipping those would leave nothing searched.
import ./journal { Accepted }
import ./plan { Plan }
import ./trial { Trial }

// Tries a plan, and while its run is spoiled, tries it again without the jumps that could spoil it.
// Which numbers the accepted calls are due depends on the run, so each retry is a guess. The first
// is `usual_ids`, which they got in the conventional run.
pub fn until_unspoiled<E>(
  take plan: Plan,
  accepted: Accepted,
  usual_ids: [Int],
  attempt: fn(take Plan) -> Trial fails E,
) -> Trial fails E {
  if accepted is none { return attempt(plan) }  // This saves copying the plan.

  // Nothing is spared at first, so that a wrong guess can't rule out a good run.
  var trial = attempt(plan)
  if trial.journal.is_spoiled { trial = attempt(:sparing(Set.of(usual_ids), plan)) }

  // Another variation may have changed how many identifiers come before the accepted ones.
  if trial.journal.is_spoiled {
    trial = attempt(:sparing(Set.of(trial.journal.due_ids), plan))
  }

  // If the identifiers themselves change that, only a jump past them all is safe. This at least
  // doubles what's spared each time.
  while trial.journal.is_spoiled {
    last = trial.journal.due_ids.last() else panic("a spoiled run was due an identifier")
    trial = attempt(:sparing(Set.of(List.filled_by(2 * last, at => at + 1)), plan))
  }

  trial
}
