// Says which call to blame for each variation of a finding. That's the varied call, unless it's a
// bystander: one whose identifier was varied, but only matters through the number that it passed on
// to a later call.
//
// A bystander can't simply be given its own number back, since the later call has it. So it's given
// a spare one, to see if the test can tell.
import ./explain { explain_id }
import ./ids { GivenId }
import ./journal { Journal }
import ./trial { Trial }
import ./variation { Swap, Variation, swaps_for }

// The site that's blamed, and what happened there in words.
pub data Cause { site: Text, text: Text }

// Runs the test with these variations, and has its journal explain them.
type Attempt = fn([Variation]) -> Trial

// Blames each call that a run varied.
pub fn varied_calls(journal: Journal) -> List<Cause> {
  List.filled_by(journal.variations.size, at => Cause {
    site: journal.variations[at].site,
    text: journal.explainer.texts[at],
  })
}

// Returns a cause for each variation of a trial that needs them all to change the result.
pub fn blame(found: Trial, attempt: Attempt) -> List<Cause> {
  var causes = varied_calls(found.journal)
  for at, varied in found.journal.variations {
    if later_cause(varied, found, attempt) is some(later) {
      causes[at] = Cause { site: later.taker.site, text: explain_id(later) }
    }
  }

  causes
}

// If this variation is a bystander's, returns the call that got the number which it passed on.
//
// Restoring the variation changes only those two calls' numbers, and it changes the result. So if
// one spare number can stand in for both of the earlier call's, it's the later one's that matters.
fn later_cause(varied: Variation, found: Trial, attempt: Attempt) -> GivenId? {
  variations = found.journal.variations
  ids = found.given_ids()
  varied_call = varied.site_call()
  earlier = try ids.first_where(given => given.taker == varied_call)
  later = try ids.first_where(given => given.id == earlier.front)

  restoring = variations.filter(other => other != varied)
  restored = attempt(restoring)

  // The earlier call's number may matter too, which only shows once the later call has another. If
  // that spoils the run, it shows nothing, since an accepted call can't be made to get the same.
  diverting = giving(spare_after(ids), later, ids, variations)
  diverted = attempt(diverting)

  spare = spare_after(ids + restored.given_ids() + diverted.given_ids())
  is_bystander = can_stand_in(spare, earlier, restoring, restored, attempt)
    and can_stand_in(spare, earlier, variations, found, attempt)
    and (diverted.journal.is_spoiled()
      or can_stand_in(spare, earlier, diverting, diverted, attempt))
  if is_bystander { later } else { none }
}

// It's as small as it can be, since a large number may be another accident of the same site.
fn spare_after(ids: [GivenId]) -> Int {
  1 + (ids.map(given => given.id).max() else panic("the varied call took an identifier"))
}

// Whether a trial of these variations goes the same way if one call gets a spare number instead.
fn can_stand_in(
  spare: Int,
  call: GivenId,
  variations: [Variation],
  trial: Trial,
  attempt: Attempt,
) -> Bool {
  other = attempt(giving(spare, call, trial.given_ids(), variations))
  (other.change is none) == (trial.change is none)
    and other.journal.is_spoiled() == trial.journal.is_spoiled()
    and numbers_with(spare, call, other.given_ids()) == numbers_with(spare, call, trial.given_ids())
}

// Amends the variations that gave out these identifiers, so that one call gets a spare number and
// the others get what they got.
fn giving(spare: Int, call: GivenId, ids: [GivenId], variations: [Variation]) -> List<Variation> {
  numbers = numbers_with(spare, call, ids)
  used = Set.of(numbers)
  unused = ids.map(given => given.conventional).filter(number => not used.has(number))
  jumps = swaps_for(numbers + unused).filter_map(swap => {
    given = try ids.get(swap.first - 1)
    swaps: List<Swap> = [Swap { first: 0, second: swap.second - swap.first }]
    Variation { site: given.taker.site, call: given.taker.call, swaps }
  })

  id_calls = Set.of(ids.map(given => given.taker))
  variations.filter(each => not id_calls.has(each.site_call())) + jumps
}

// The numbers that were given out, with a spare one for this call.
fn numbers_with(spare: Int, call: GivenId, ids: [GivenId]) -> List<Int> {
  ids.map(given => if given.conventional == call.conventional { spare } else { given.id })
}
