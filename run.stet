// The questions that a test can ask. Each answer starts as the conventional one, and then takes the
// swaps that the plan proposes, if they keep it legal.
import ./plan { Plan }
import ./variation { Swap, Variation }

// One run of a test. It can't be copied, since two copies would each count the same calls.
pub unique type Run {
  plan: Plan,
  call_counts: Map<Text, Size> = Map(),
  variations: List<Variation> = [],
}

// Returns a run whose answers are all conventional, for calling your code without any varying.
pub fn Run.conventional() -> Run { start(Plan.following([])) }

pub fn start(take plan: Plan) -> Run { Run { plan } }

// Returns the variations that the run has made, in the order that it made them.
pub fn variations_made(run: Run) -> List<Variation> { run.variations }

// Lists the items of an unordered collection. The conventional order is the one they're given in.
// Each call may give another order, even for the same items.
pub fn Run.listing<T>(edit self, site: Str, take items: List<T>) -> List<T> {
  claim is_permutation(result, old items)

  call = @count_call(site)
  swaps = @plan.propose(site, call)
  var listed = take items
  if swaps.all(swap => swap.second < listed.size) {
    for swap in swaps { listed.swap(swap.first, swap.second) }
    @record(site, call, swaps)
  }

  listed
}

fn Run.count_call(edit self, site: Str) -> Size {
  edit count = @call_counts.get_or_insert(site, 0)
  count += 1
  count
}

fn Run.record(edit self, site: Str, call: Size, take swaps: List<Swap>) {
  if not swaps.is_empty() { @variations.push(Variation { site, call, swaps }) }
}
